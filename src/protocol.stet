// Parses a request line, which is a tag, a command and the command's arguments.
import ./names { Name }
import ./orders { Choice }
import ./refusal { bad, parse_name }
import ./rules { Preference }

pub const max_line_size = 2 << 20  // Two of the longest orders fit in this.

pub table Command | usage: Str {
  mods            | "MODS"
  upload          | "UPLOAD mod, then its lines, then END"
  drop            | "DROP mod"
  order           | "ORDER"
  reorder         | "REORDER order [revision]"
  rules           | "RULES"
  prefer          | "PREFER winner losers"
  unprefer        | "UNPREFER winner losers"
  accept          | "ACCEPT [order [revision]]"
  explain         | "EXPLAIN record [order]"
  scan            | "SCAN [order]"
  compare         | "COMPARE order order"
  pairs           | "PAIRS [order]"
  triage          | "TRIAGE [order [mod]]"
  sort            | "SORT [order]"
  cancel          | "CANCEL tag"
}

pub type Request =
  | list_mods
  | upload(mod: Name)
  | drop(mod: Name)
  | show_order
  | reorder(order: Choice, expected_revision: Int?)
  | list_rules
  | prefer(Preference)
  | unprefer(Preference)
  | accept(order: Choice, expected_revision: Int?)
  | explain(record: Name, order: Choice)
  | scan(order: Choice)
  | compare(first: Choice, second: Choice)
  | pairs(order: Choice)
  | triage(order: Choice, mod: Name?)
  | sort(order: Choice)
  | cancel(tag: Name)

// The client chooses each call's tag, and every line of the reply begins with it.
pub data Call { tag: Name, command: Command, arguments: Text }

// Returns none unless the line begins with a tag and a known command.
pub fn parse_call(line: [u8]) -> Call? {
  words = (try line.utf8()).words().map(word => copy word)
  [tag, command, ..] = words else return none
  Call {
    tag: try Name.of(tag),
    command: try Command.from_name(command.lower_ascii()),
    arguments: words[2..].join(" "),
  }
}

pub fn Call.is_sweep(self) -> Bool { @command is :scan | :compare | :pairs | :triage }

pub fn Call.request(self) -> Request {
  // No other command is taken for a write.
  claim if succeeds {
    (result is :upload(_) | :drop(_) | :reorder(_, _) | :prefer(_) | :unprefer(_) | :accept(_, _))
      == (@command is :upload | :drop | :reorder | :prefer | :unprefer | :accept)
  }

  arguments = @arguments.words().list()
  match (@command, arguments[..]) {
    (:mods, []) => :list_mods
    (:upload, [mod]) => :upload(parse_name(mod, "a mod"))
    (:drop, [mod]) => :drop(parse_name(mod, "a mod"))
    (:order, []) => :show_order
    (:reorder, [order]) => :reorder(orders.parse(order), none)
    (:reorder, [order, revision]) => :reorder(orders.parse(order), parse_revision(revision))
    (:rules, []) => :list_rules
    (:prefer, [winner, losers]) => :prefer(rules.parse(winner, losers))
    (:unprefer, [winner, losers]) => :unprefer(rules.parse(winner, losers))
    (:accept, []) => :accept(:saved, none)
    (:accept, [order]) => :accept(orders.parse(order), none)
    (:accept, [order, revision]) => :accept(orders.parse(order), parse_revision(revision))
    (:explain, [record]) => :explain(parse_name(record, "a record"), :saved)
    (:explain, [record, order]) => :explain(parse_name(record, "a record"), orders.parse(order))
    (:scan, []) => :scan(:saved)
    (:scan, [order]) => :scan(orders.parse(order))
    (:compare, [first, second]) => :compare(orders.parse(first), orders.parse(second))
    (:pairs, []) => :pairs(:saved)
    (:pairs, [order]) => :pairs(orders.parse(order))
    (:triage, []) => :triage(:saved, none)
    (:triage, [order]) => :triage(orders.parse(order), none)
    (:triage, [order, mod]) => :triage(orders.parse(order), parse_name(mod, "a mod"))
    (:sort, []) => :sort(:saved)
    (:sort, [order]) => :sort(orders.parse(order))
    (:cancel, [tag]) => :cancel(parse_name(tag, "a call"))
    else => fail bad("usage: {@command.usage}")
  }
}

fn parse_revision(word: Str) -> Int { word.to_int() else fail bad("a revision is a whole number") }

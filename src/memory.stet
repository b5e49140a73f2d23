// Shares out the memory that the pack leaves free. Once three quarters of the limit is in use, the
// runtime stops any large task that grows, and that would reset its connection with no reply.
import runtime
import server/config
import server/slots
import ./names { Name }
import ./refusal { Refusal }

// ## Estimates
// These come from measuring the worst case of each kind. A write needs more than it keeps resident,
// since the runtime makes room to copy its draft. Each row repeats its mod's name.

pub fn to_add(mod: Name, records: Size, bytes: Size) -> Size {
  records * (1_500 + 12 * mod.size) + 12 * bytes
}

// `name_bytes` is the size of the records' names.
pub fn to_remove(mod: Name, records: Size, name_bytes: Size) -> Size {
  records * (600 + 14 * mod.size) + 14 * name_bytes
}

// To save them or to remove them, if their mods have the longest names.
pub fn to_change_rules(count: Size) -> Size { 4_600 * count }

// An ACCEPT may save so many that it matters how long the names are. The pack keeps up to a
// quarter.
pub fn to_add_rules(count: Size, name_bytes: Size) -> Size { 760 * count + 15 * name_bytes }

// A short line may be reported four times, each with a long tag and up to two long names of mods.
pub fn to_explain(bytes: Size) -> Size { 480 * bytes }

// A scan or a comparison reports a line twice at most.
pub fn to_sweep(bytes: Size) -> Size { 350 * bytes }

// A line that lists a rule has a tag and two mods, which may all have long names.
pub fn to_list(lines: Size) -> Size { 1_300 * lines }

// Each mod has its name, and a bit for every other mod.
pub fn to_rank(mods: Size) -> Size { mods * (400 + mods / 8) }

pub fn to_sort_pairs(count: Size) -> Size { 130 * count }

// ## Sharing

// Work that needs no more than this never waits.
pub const small = 8 << 20

fn limit() -> Int { runtime.read(:memory_limit) else Size.max_items() }

// What's in use stays under this, which leaves a margin for small work and for late samples.
fn ceiling() -> Int { limit() / 10 * 7 }

// Runs `work`, which needs `bytes`, once that much is free or no other large work is running.
pub fn when_free<R, E>(bytes: Size, work: fn() -> R fails E) -> R {
  if bytes <= small { return work() }

  // The other half is for uploads that are still arriving.
  free = ceiling() - (runtime.read(:memory_long_lived) else 0)
  shared_bytes = Size(max(free / 2, 0))
  slots.run_when_free_by_size("memory", bytes, shared_bytes, 2m, work) else fail Refusal {
    code: :busy,
    message: "other calls are using the memory that this one needs",
  }
}

// Whether `bytes` more fit beside all that's in use now, by the pack and by other calls.
pub fn has_spare(bytes: Size) -> Bool { (runtime.read(:memory) else 0) + bytes <= ceiling() }

// Whether the pack can grow by `bytes`, and leave room for large reports and to remove any mod.
pub fn has_room_to_keep(bytes: Size, to_remove_any: Size) -> Bool {
  config.has_memory_for_growth(bytes + max(for_reports(), to_remove_any + margin()))
}

// A drop leaves gaps between other mods' rows. Those still count as in use, and the count may even
// go up. So what refills a pack needs less room, though always enough to remove any mod.
pub fn has_room_to_refill(bytes: Size, to_remove_any: Size) -> Bool {
  config.has_memory_for_growth(bytes + max(margin(), to_remove_any))
}

fn for_reports() -> Int { min(limit() / 5, to_explain(1 << 20)) }

fn margin() -> Int { for_reports() / 4 }

// Packs that the scenes of several subjects use.
import ./server { send, upload }

// Uploads two mods that conflict over each of their records. Twenty records make a batch.
pub fn upload_conflicts(records: Size) {
  for mod in ["one", "two"] {
    lines = List.filled_by(records, i => "SET r{i.zero_pad(3)} text {mod.repeat(135)}")
    expect send("setup", "u UPLOAD {mod}\n{lines.join("\n")}\nEND").starts_with("u OK")
  }
}

// The reply to a scan of those two mods.
pub fn expected_scan(tag: Str, records: Size, revision: Int = 2) -> List<Text> {
  findings = List.filled_by(
    records,
    i => [
      "{tag} RECORD r{i.zero_pad(3)}",
      "{tag} LOST one SET text \"{"one".repeat(135)}\" OVERRIDDEN BY two",
    ].map(line => line),
  )
  findings.flatten() + ["{tag} OK revision={revision} records={records}"]
}

pub fn upload_four_mods() {
  _ = upload("setup", "sharp", ["SET sword damage 9", "SET axe damage 7", "SET bow range 20"])
  _ = upload("setup", "heavy", ["SET sword damage 12", "SET axe damage 10"])
  _ = upload("setup", "patch", ["SET axe damage 8"])
  _ = upload("setup", "Music", ["SET bow range 20", "SET inn prize @bow"])
}

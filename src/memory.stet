// Shares out the memory that the pack leaves free. Once three quarters of the limit is in use, the
// runtime stops any large task that grows, and that would reset its connection with no reply.
// Whether a write fits is decided in room.stet.
import runtime
import server/slots
import ./refusal { Refusal }

// ## Estimates
// These come from measuring the worst case of each kind of query.

// A short line may be reported four times, each with a long tag and up to two long names of mods.
pub fn to_explain(bytes: Size) -> Size { 480 * bytes }

// A scan or a comparison reports a line twice at most.
pub fn to_sweep(bytes: Size) -> Size { 350 * bytes }

// A line that lists a rule has a tag and two mods, which may all have long names.
pub fn to_list(lines: Size) -> Size { 1_300 * lines }

// Each mod has its name, and a bit for every other mod.
pub fn to_rank(mods: Size) -> Size { mods * (400 + mods / 8) }

pub fn to_sort_pairs(count: Size) -> Size { 130 * count }

// ## Sharing

// Work that needs no more than this never waits.
pub const small = 8 << 20

pub fn limit() -> Int { runtime.read(:memory_limit) else Size.max_items() }

// What's in use stays under this, which leaves a margin for small work and for late samples.
fn ceiling() -> Int { limit() / 10 * 7 }

// Runs `work`, which needs `bytes`, once that much is free or no other large work is running.
pub fn when_free<R, E>(bytes: Size, work: fn() -> R fails E) -> R {
  if bytes <= small { return work() }

  // The other half is for uploads that are still arriving.
  free = ceiling() - (runtime.read(:memory_long_lived) else 0)
  shared_bytes = Size(max(free / 2, 0))
  slots.run_when_free_by_size("memory", bytes, shared_bytes, 2m, work) else fail Refusal {
    code: :busy,
    message: "other calls are using the memory that this one needs",
  }
}

// Whether `bytes` more fit beside all that's in use now, by the pack and by other calls.
pub fn has_spare(bytes: Size) -> Bool { (runtime.read(:memory) else 0) + bytes <= ceiling() }

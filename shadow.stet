// An updater's copy of the display's memory, as it will be once it has had every stream so far.
//
// A byte is owed if the copy can't be trusted for it, as at the start or after a reset.

import ./rules { is_passed }

pub type Shadow { pub readonly bytes: List<u8>, is_owed: List<Bool>, owed_count: Size }
  where is_owed.size == bytes.size
  claim @owed_count == @is_owed.count_of(true)

// What the display is known to have at a position.
pub spec fn Shadow.belief(self, at: Int) -> u8? {
  if @is_owed.get(at) == true { none } else { @bytes.get(at) }
}

pub fn Shadow.new(size: Size) -> Shadow {
  claim result.bytes.size == size and every at in 0..size { result.belief(at) is none }

  Shadow { bytes: List.filled(size, u8(0)), is_owed: List.filled(size, true), owed_count: size }
}

pub fn Shadow.forget_all(edit self) {
  claim @bytes == old @bytes and every at in 0..@bytes.size { @belief(at) is none }

  @is_owed.fill(true)
  @owed_count = @is_owed.size
}

// Records that the display has what's wanted in from..to.
pub inline fn Shadow.record(edit self, from: Size, to: Size, wanted: [u8]) {
  proved require from <= to <= wanted.size and wanted.size == @bytes.size
  claim @bytes.size == old @bytes.size
  claim every at in 0..wanted.size {
    @belief(at) == if from <= at < to { wanted.get(at) } else { (old self).belief(at) }
  }

  claim never panics

  @bytes[from..to].copy_from(wanted[from..to])
  if @owed_count > 0 { @owed_count -= count_and_clear(edit @is_owed[from..to]) }
}

// The same, but going round if need be. With no end, that's every byte.
pub inline fn Shadow.record_pass(edit self, from: Size, to: Size?, wanted: [u8]) {
  proved require max(from, to else 0) <= wanted.size and wanted.size == @bytes.size
  claim @bytes.size == old @bytes.size
  claim every at in 0..wanted.size {
    @belief(at) == if is_passed(at, from, to) { wanted.get(at) } else { (old self).belief(at) }
  }

  match to {
    none => @record(0, wanted.size, wanted)
    some(end) if from <= end => @record(from, end, wanted)
    some(end) => {
      @record(from, wanted.size, wanted)
      @record(0, end, wanted)
    }
  }
}

simd fn count_and_clear(edit flags: [Bool]) -> Size {
  claim result == (old flags).count_of(true) and flags.count_of(true) == 0

  count = flags.count(flag => flag)
  flags.fill(false)
  count
}

// Makes each byte that's owed differ from what's wanted, so that it counts as a change.
pub inline fn Shadow.spoil_owed(edit self, wanted: [u8]) {
  require wanted.size == @bytes.size
  claim @bytes.size == old @bytes.size
  claim every at in 0..wanted.size {
    @belief(at) == (old self).belief(at)
      and (@bytes[at] == wanted[at]) == (@belief(at) == wanted[at])
  }

  if @owed_count > 0 { spoil(edit @bytes, @is_owed, wanted) }
}

simd fn spoil(edit bytes: [u8], is_owed: [Bool], wanted: [u8]) {
  require is_owed.size == bytes.size, wanted.size == bytes.size
  claim every at in 0..bytes.size {
    bytes[at] == if is_owed[at] { ~wanted[at] } else { (old bytes)[at] }
  }

  for at in 0..bytes.size {
    bytes[at] = if is_owed[at] { ~wanted[at] } else { bytes[at] }
  }
}

pub fn Shadow.matches(self, wanted: [u8]) -> Bool {
  require wanted.size == @bytes.size
  claim result == every at in 0..wanted.size { @belief(at) == wanted[at] }

  @owed_count == 0 and @bytes == wanted
}

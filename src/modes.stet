// Mode bits, split into the classes that decide what someone other than the owner may do.

pub type Bits = Int where 0 <= it <= 0o7777

// To read a folder is to list it, and to execute it is to pass through it.
pub type Right = reading | writing | executing

pub data Rights { can_read: Bool = false, can_write: Bool = false, can_execute: Bool = false }

pub const no_rights = Rights {}

pub fn Rights.of_digit(digit: Int) -> Rights {
  Rights { can_read: (digit & 4) != 0, can_write: (digit & 2) != 0, can_execute: (digit & 1) != 0 }
}

fn Rights.digit(self) -> Int {
  read_bit = if @can_read { 4 } else { 0 }
  write_bit = if @can_write { 2 } else { 0 }
  execute_bit = if @can_execute { 1 } else { 0 }
  read_bit + write_bit + execute_bit
}

pub fn Rights.has(self, right: Right) -> Bool {
  match right {
    :reading => @can_read
    :writing => @can_write
    :executing => @can_execute
  }
}

pub fn Rights.union(self, other: Rights) -> Rights {
  Rights {
    can_read: @can_read or other.can_read,
    can_write: @can_write or other.can_write,
    can_execute: @can_execute or other.can_execute,
  }
}

pub fn Rights.intersection(self, other: Rights) -> Rights {
  Rights {
    can_read: @can_read and other.can_read,
    can_write: @can_write and other.can_write,
    can_execute: @can_execute and other.can_execute,
  }
}

// The first two octal digits: set-user-ID, set-group-ID and sticky, and then the owner's rights.
pub type UpperBits = Int where 0 <= it <= 0o77

pub data Mode { upper: UpperBits, group: Rights, others: Rights }

pub fn Mode.of(bits: Bits) -> Mode {
  claim result.bits() == bits

  Mode { upper: bits / 64, group: Rights.of_digit(bits / 8 % 8), others: Rights.of_digit(bits % 8) }
}

// The rules are stated in rights, so this ties them to the bits of chmod(2).
pub proof fn rights_are_the_usual_bits(mode: Mode) {
  claim mode.group.has(:reading) == (mode.bits() / 0o40 % 2 == 1)
  claim mode.group.has(:writing) == (mode.bits() / 0o20 % 2 == 1)
  claim mode.group.has(:executing) == (mode.bits() / 0o10 % 2 == 1)
  claim mode.others.has(:reading) == (mode.bits() / 0o4 % 2 == 1)
  claim mode.others.has(:writing) == (mode.bits() / 0o2 % 2 == 1)
  claim mode.others.has(:executing) == (mode.bits() % 2 == 1)
}

pub fn Mode.bits(self) -> Bits { @upper * 64 + @group.digit() * 8 + @others.digit() }

pub fn Mode.rights_of(self, is_in_group: Bool) -> Rights {
  if is_in_group { @group } else { @others }
}

pub fn Mode.is_setgid(self) -> Bool { (@upper & 0o20) != 0 }

// Keeps only the rights that `other` gives too.
pub fn Mode.limited_to(self, other: Mode) -> Mode {
  Mode {
    ..self,
    group: @group.intersection(other.group),
    others: @others.intersection(other.others),
  }
}

// Whether this gives no right that `other` doesn't.
pub fn Mode.is_within(self, other: Mode) -> Bool { @limited_to(other) == self }

pub fn Mode.octal(self) -> Text { @bits().to_radix(8, 4) }

test "a mode is split into its classes" {
  mode = Mode.of(0o2751)
  expect mode.group == Rights { can_read: true, can_execute: true }
  expect mode.others == Rights { can_execute: true }
  expect Mode.of(0o620).group == Rights { can_write: true }
  expect mode.octal() == "2751" and Mode.of(0o40).octal() == "0040"
}

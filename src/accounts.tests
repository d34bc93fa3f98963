import exec { FakeExec, FakeStreams, Script, Scripts }

with Exec, Scripts = FakeExec.new(), Net = FakeStreams.new()

test "a number stands for that group or for none, whatever getent would make of it" (number: Int) {
  Exec.register("/usr/bin/getent", Script { steps: [:stdout("staff:x:100:\n")] })
  spelled = each("{number}", " {number}", "+{i128(number) * i128(number)}")
  found = group_id(spelled) catch _ {
    expect spelled != "{number}" or not 0 <= number < 0xffff_ffff
    return
  }

  expect "{found}" == spelled
}

// These tests run the real main on a simulated machine.
import exec { Script }
import file_details
import server/scenarios { CommandResult, main_host, power_loss, run_command, write_file }
import ./machines
import ./sketches { sketch }

fn with_tree(text: Str, scene: fn()) {
  scenarios.run(main, autostart: false, () => {
    main_host().run_function(() => machines.create(sketch(text)))
    scene()
  })
}

// Returns the modes of the sketch's inodes, such as "0710 0640".
fn modes_now(text: Str) -> Text {
  main_host()
    .run_function(() => machines.modes_on_disk(sketch(text)))
    .map(mode => mode.octal())
    .join(" ")
}

test "show prints what the group can read, by each name, and follows no symlink" with scenarios {
  tree = """
    ./ 0750 staff
    ajar/ 0711 council
    ajar/alias 0644 council links=2
    ajar/own 0600 staff
    away 0777 staff symlink
    shut/ 0700 staff
    shut/loose 0666 staff
    shut/secret = ajar/alias
    """
  with_tree(tree, () => {
    expect run_command("show -g 100 tree")
      == CommandResult { stdout: "listable .\nreadable ajar/alias\n" }
    expect run_command("show -g 50 tree") == CommandResult {}
  })
}

test "show says which folders it couldn't look into" with scenarios {
  with_tree("./ 0710 staff\ndark/ 0700 staff\ndark/file 0644 staff", () => {
    // We may not list the first, and may not look at what we've listed in the second.
    mode = each(0o310, 0o610)
    main_host().run_function(() => file_details.chmod("tree/dark", mode))
    expect run_command("show -g 100 tree").stdout == "unsure   dark: it couldn't be examined\n"
  })
}

test "a tree that's missing is an error" with scenarios {
  with_tree("./ 0700 staff", () => {
    expect run_command("show -g 100 nowhere")
      == CommandResult { exit_code: 2, stderr: "open-only: \"nowhere\": no such file or folder\n" }
  })
}

test "a group can be given by its name" with scenarios {
  with_tree("./ 0750 staff", () => {
    Exec.register("/usr/bin/getent", Script { code: 2 })
    Exec.register("/usr/bin/getent", Script { steps: [:stdout("staff:x:100:ute,jan\n")] }, [
      "staff",
    ])
    expect run_command("show -g staff tree") == CommandResult { stdout: "listable .\n" }
    expect run_command("show -g stuff tree")
      == CommandResult { exit_code: 2, stderr: "open-only: there's no group named stuff\n" }
  })
}

const council_tree = """
  ./ 0700 staff
  cases/ 0755 staff
  cases/meier.txt 0644 staff
  minutes/ 0705 staff
  minutes/draft.txt 0644 staff
  minutes/march.txt 0600 staff
  """

const council_report = """
  tighten  0755 -> 0700 cases
  tighten  0705 -> 0700 minutes
  tighten  0644 -> 0600 minutes/draft.txt
  open     0600 -> 0640 minutes/march.txt
  open     0700 -> 0710 minutes
  open     0700 -> 0710 .
  shared   minutes/march.txt

  """

test "plan prints the steps in order, and changes nothing" with scenarios {
  with_tree(council_tree, () => {
    write_file("list", "minutes/march.txt\n")
    expect run_command("plan -g 100 tree list") == CommandResult { stdout: council_report }
    expect run_command("plan -g 100 tree -", input: "./minutes/march.txt")
      == CommandResult { stdout: council_report }
    expect modes_now(council_tree) == "0700 0755 0644 0705 0644 0600"
  })
}

test "plan explains each refusal, and names each file with outside links" with scenarios {
  tree = """
    ./ 0770 council
    fine 0640 staff
    linked 0600 staff links=2
    risky/ 0700 staff
    risky/loose 0640 staff links=2
    risky/paper 0640 staff
    theirs 0660 council
    """
  expected = """
    open     0770 -> 0771 .
    linked   linked: it has hard links outside the tree, and is left unchanged
    linked   risky/loose: it has hard links outside the tree, and is left unchanged
    kept     theirs: members who are also in group 50 keep their rights to it
    shared   fine
    refused  linked: it needs another mode, but it has hard links outside the tree
    refused  risky/paper: opening the way would expose risky/loose, which can't be tightened since it has hard links outside the tree
    refused  theirs: it belongs to group 50, so others could read it too (use chgrp, or --allow-others)
    refused  typo: there's no such file

    """
  with_tree(tree, () => {
    expect run_command("plan -g 100 tree -", input: "fine\nlinked\nrisky/paper\ntheirs\ntypo")
      == CommandResult { exit_code: 1, stdout: expected }
    expect run_command("plan -g 100 --allow-others tree -", input: "theirs").exit_code == 0
  })
}

test "a list that can't be read isn't taken for an empty one" with scenarios {
  with_tree(council_tree, () => {
    expect run_command("plan -g 100 tree list")
      == CommandResult { exit_code: 2, stderr: "open-only: \"list\": no such file or folder\n" }
  })
}

test "a list in UTF-16 is an error, and not a list of single letters" with scenarios {
  tree = "./ 0700 staff\n1 0600 staff\nt1 0600 staff"
  with_tree(tree, () => {
    write_file("list", [u8(0xff), 0xfe, 't', 0, '1', 0, '\r', 0, '\n', 0])
    result = run_command("apply -g 100 tree list")
    expect modes_now(tree) == "0700 0600 0600"
    expect result == CommandResult {
      exit_code: 2,
      stderr: "open-only: the list is in UTF-16 or UTF-32, so save it as UTF-8\n",
    }
  })
}

test "apply takes the plan's steps, and has none to take the next time" with scenarios {
  with_tree(council_tree, () => {
    write_file("list", "minutes/march.txt\n")
    expect run_command("apply -g 100 tree list") == CommandResult { stdout: council_report }
    power_loss()
    expect modes_now(council_tree) == "0710 0700 0644 0710 0600 0640"
    expect run_command("show -g 100 tree").stdout == "readable minutes/march.txt\n"
    expect run_command("apply -g 100 tree list").stdout == "shared   minutes/march.txt\n"
  })
}

test "apply meets the requests that it can, and leaves a file with outside links alone"
    with scenarios {
  tree = "./ 0700 staff\na 0600 staff\nb 0600 staff links=2\npipe 0666 staff special"
  with_tree(tree, () => {
    expect run_command("apply -g 100 tree -", input: "a\nb").exit_code == 1
    expect modes_now(tree) == "0710 0640 0600 0600"
  })
}

test "a paper that's taken off the list is reported if some members can still read it"
    with scenarios {
  with_tree("./ 0700 staff\na 0600 council\nb 0600 staff", () => {
    expect run_command("apply -g 100 tree -", input: "a\nb").exit_code == 0
    expected = """
      tighten  0750 -> 0710 .
      tighten  0644 -> 0640 a
      kept     a: members who are also in group 50 keep their rights to it
      shared   b

      """
    expect run_command("apply -g 100 tree -", input: "b") == CommandResult { stdout: expected }
  })
}

test "an unlisted file is reported if it belongs to a member who can get to it" with scenarios {
  with_tree("./ 0710 staff\na 0640 staff\nb 0600 staff owner=7\nc 0600 staff owner=8", () => {
    Exec.register("/usr/bin/id", Script { steps: [:stdout("100\n")] }, ["+7"])
    Exec.register("/usr/bin/id", Script { steps: [:stdout("60\n")] }, ["+8"])
    expect run_command("plan -g 100 tree -", input: "a").stdout
      == "kept     b: user 7 owns it, so no mode keeps them out\nshared   a\n"
  })
}

test "a run stops if the disk ignores a new mode" with scenarios {
  scenarios.run(main, autostart: false, () => {
    main_host().edit_disk(disk => { disk.fixed_mode = 0o755 })
    main_host().run_function(() => {
      io.make_folders("tree")
      io.save("tree/a", "text")
    })

    message = "stopped partway, and can be run again: the disk didn't keep the new mode of ."
    expect run_command("apply -g 0 tree -", input: "a")
      == CommandResult { exit_code: 3, stderr: "open-only: {message}\n" }
  })
}

test "a mount inside the tree is neither entered nor changed" with scenarios {
  tree = """
    ./ 0700 staff
    a 0600 staff
    d/ 0700 staff
    d/b 0600 staff
    d/usb/ 0755 staff
    d/usb/c 0600 staff
    """
  expected = """
    open     0600 -> 0640 a
    open     0700 -> 0710 .
    shared   a
    refused  d/b: opening the way would expose d/usb, which can't be tightened since it's a mount point
    refused  d/usb/c: the path goes through a mount point

    """
  with_tree(tree, () => {
    main_host().edit_disk(disk => disk.mount("tree/d/usb"))
    expect run_command("apply -g 100 tree -", input: "a\nd/b\nd/usb/c")
      == CommandResult { exit_code: 1, stdout: expected }
  })
}

test "the system is asked whether an owner could get in before" with scenarios {
  with_tree("./ 0770 council\na 0640 staff\nold 0600 council owner=7", () => {
    Exec.register("/usr/bin/id", Script { steps: [:stdout("100 50\n")] }, ["+7"])
    expect run_command("plan -g 100 tree -", input: "a").exit_code == 0

    // They've left the council, or the system doesn't know them.
    is_known = each(true, false)
    script = if is_known { Script { steps: [:stdout("100\n")] } } else { Script { code: 1 } }
    Exec.register("/usr/bin/id", script, ["+7"])
    reason = "opening the way would let user 7 get to old, which they own (use chown)"
    kept = "kept     .: members who are also in group 50 keep their rights to it\n"
    expect run_command("plan -g 100 tree -", input: "a")
      == CommandResult { exit_code: 1, stdout: "{kept}refused  a: {reason}\n" }
  })
}

// The owner of this top isn't a member, and would come to read the paper.
const outsiders_tree = "./ 0700 staff owner=7\na 0600 council"

test "an owner isn't mistaken for a user whose name is that number" with scenarios {
  with_tree(outsiders_tree, () => {
    // `id` tries its argument as a name first, unless it begins with a plus sign.
    Exec.register("/usr/bin/id", Script { steps: [:stdout("100\n")] }, ["7"])
    Exec.register("/usr/bin/id", Script { steps: [:stdout("60\n")] }, ["+7"])
    expect run_command("apply -g 100 tree -", input: "a").exit_code == 1
    expect modes_now(outsiders_tree) == "0700 0600"
  })
}

test "an owner gains nothing from a lookup that fails" with scenarios {
  // The second owner is a member who's in the council too, and so is kept from their old file.
  (tree, modes) = each(
    (outsiders_tree, "0700 0600"),
    ("./ 0701 council\na 0640 staff\nold 0600 staff owner=7", "0700 0640 0600"),
  )
  with_tree(tree, () => {
    // `id` says "no such user" when the directory service is down, too.
    Exec.register("/usr/bin/id", Script { code: 1 })
    expect run_command("apply -g 100 tree -", input: "a").exit_code == 1
    expect modes_now(tree) == modes
  })
}

test "a closed folder above the tree is reported, and the tree is made ready for it"
    with scenarios {
  tree = "./ 0750 staff\na 0640 staff\nb 0640 staff"
  blocked = "blocked  /here: it keeps the group out, but is above the tree and is left unchanged\n"
  with_tree(tree, () => {
    main_host().run_function(() => file_details.chmod("/here", 0o750))
    result = run_command("apply -g 100 tree -", input: "a")
    expect result.exit_code == 1 and result.stdout.ends_with("shared   a\n{blocked}")
    expect modes_now(tree) == "0710 0640 0600"
    expect run_command("show -g 100 tree").stdout == "{blocked}readable a\n"
    expect run_command("apply -g 100 tree -", input: "").exit_code == 0
  })
}

test "a folder above the tree that keeps out only some members is reported too" with scenarios {
  with_tree("./ 0750 staff\na 0640 staff", () => {
    main_host().run_function(() => {
      file_details.chown("/here", 0, sketches.council)
      file_details.chmod("/here", 0o701)
    })

    reason = "it may keep some members out, but is above the tree and is left unchanged"
    expect run_command("apply -g 100 tree -", input: "a")
      == CommandResult { exit_code: 1, stdout: "shared   a\nblocked  /here: {reason}\n" }
  })
}

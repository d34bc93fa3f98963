// These tests run the real main on a simulated machine.
import exec { Script }
import file_details
import server/scenarios { CommandResult, main_host, run_command }
import ./machines
import ./sketches { sketch }

fn with_tree(text: Str, scene: fn()) {
  scenarios.run(main, autostart: false, () => {
    main_host().run_function(() => machines.create(sketch(text)))
    scene()
  })
}

test "show prints what the group can read, by each name, and follows no symlink" with scenarios {
  tree = """
    ./ 0750 staff
    ajar/ 0711 council
    ajar/alias 0644 council links=2
    ajar/own 0600 staff
    away 0777 staff symlink
    shut/ 0700 staff
    shut/loose 0666 staff
    shut/secret = ajar/alias
    """
  with_tree(tree, () => {
    expect run_command("show -g 100 tree")
      == CommandResult { stdout: "listable .\nreadable ajar/alias\n" }
    expect run_command("show -g 50 tree") == CommandResult {}
  })
}

test "show says which folders it couldn't look into" with scenarios {
  with_tree("./ 0710 staff\ndark/ 0700 staff\ndark/file 0644 staff", () => {
    // We may not list the first, and may not look at what we've listed in the second.
    mode = each(0o300, 0o600)
    main_host().run_function(() => file_details.chmod("tree/dark", mode))
    expect run_command("show -g 100 tree").stdout == "unsure   dark: it couldn't be examined\n"
  })
}

test "a tree that's missing is an error" with scenarios {
  with_tree("./ 0700 staff", () => {
    expect run_command("show -g 100 nowhere")
      == CommandResult { exit_code: 2, stderr: "open-only: \"nowhere\": no such file or folder\n" }
  })
}

test "a group can be given by its name" with scenarios {
  with_tree("./ 0750 staff", () => {
    Exec.register("/usr/bin/getent", Script { code: 2 })
    Exec.register("/usr/bin/getent", Script { steps: [:stdout("staff:x:100:ute,jan\n")] }, [
      "staff",
    ])
    expect run_command("show -g staff tree") == CommandResult { stdout: "listable .\n" }
    expect run_command("show -g stuff tree")
      == CommandResult { exit_code: 2, stderr: "open-only: there's no group named stuff\n" }
  })
}

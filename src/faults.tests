// Runs the real main while the machine fails, or while others change the tree.
import file_details
import io
import sim
import server/scenarios { check_concurrent, kill, main_host, power_loss, run_command, write_file }
import ./machines
import ./main
import ./model
import ./sketches { position, sketch }

const sample = """
  ./ 0700 staff
  cases/ 0755 staff
  cases/meier 0644 staff links=2
  minutes/ 0705 staff
  minutes/alias = cases/meier
  minutes/draft 0666 council
  minutes/march 0620 staff
  """

const apply = "apply -g 100 tree list"
const final_modes = [0o710, 0o700, 0o600, 0o710, 0o600, 0o640]

// More file operations than a run makes. Each test expects that of its last try.
const operations = 400

fn with_sample(scene: fn()) { with_tree(sample, scene) }

fn with_tree(text: Str, scene: fn()) {
  scenarios.run(
    main.main,
    autostart: false,
    files: [("list", "minutes/march"), ("other", "minutes/draft")],
    () => {
      main_host().run_function(() => machines.create(sketch(text)))
      scene()
    },
  )
}

fn modes_now() -> List<Int> {
  main_host().run_function(() => machines.modes_on_disk(sketch(sample))).map(mode => mode.bits())
}

fn expect_no_harm_and_recovery() {
  tree = sketch(sample)
  model.expect_no_harm(tree, [position(tree, "minutes/march")], model.everyone(Map()), modes_now())
  expect run_command(apply).exit_code == 0
  expect modes_now() == final_modes
}

test "a run that's killed anywhere exposes nothing, and can be run again" with scenarios {
  set_time_limit(120s)
  with_sample(() => {
    operation = each(1..=operations)
    (_, killed) = sim.pause_at_file_operation(operation, 1m, () => run_command(apply), _ => kill())
    if operation == operations { expect killed is none }
    expect_no_harm_and_recovery()
  })
}

test "a power cut after any change exposes nothing, whatever the disk loses" with scenarios {
  set_time_limit(120s)
  with_sample(() => {
    (changes, loss) = (each(0..=40), each(0..8))
    main_host().edit_disk(disk => { disk.power_loss_after = changes })
    exit_code = run_command(apply).exit_code
    if changes == 40 { expect exit_code == 0 }
    main_host().edit_disk(disk => disk.restart(loss))
    if exit_code == 0 { expect modes_now() == final_modes }
    expect_no_harm_and_recovery()
  })
}

test "a change that fails stops the run, which says so" with scenarios {
  with_sample(() => {
    changes = each(0..=40)
    main_host().edit_disk(disk => { disk.failing_changes = [changes] })
    exit_code = run_command(apply).exit_code
    has_failed = main_host().edit_disk(disk => replace(edit disk.failing_changes, []).is_empty())
    expect exit_code == if has_failed { 3 } else { 0 }
    if changes == 40 { expect not has_failed }
    expect_no_harm_and_recovery()
  })
}

test "two runs with different lists act as if one came after the other" with scenarios {
  set_time_limit(120s)
  with_sample(() => {
    check_concurrent(apply, "apply -g 100 tree other", reads: ["show -g 100 tree"], busy: [
      "locked",
    ])
  })
}

// Puts a link to a file outside the tree in place of the paper.
fn swap_paper(is_symlink: Bool) {
  io.save("outside/secret", "text")
  file_details.chown("outside/secret", 0, sketches.staff)
  file_details.chmod("outside/secret", 0o600)
  io.remove("tree/minutes/march")
  if is_symlink {
    file_details.make_symlink("/here/outside/secret", "tree/minutes/march")
  } else {
    file_details.make_hard_link("outside/secret", "tree/minutes/march")
  }
}

test "swapping a paper for a link never changes a file outside the tree" with scenarios {
  set_time_limit(120s)
  with_sample(() => {
    (operation, is_symlink) = (each(1..=operations), each(true, false))
    (_, swapped) = sim.pause_at_file_operation(
      operation,
      1m,
      () => run_command(apply),
      _ => main_host().run_function(() => swap_paper(is_symlink)),
    )

    if operation == operations { expect swapped is none }
    secret = main_host().run_function(() => file_details.metadata("outside/secret", follow: false))
    if swapped is not none { expect secret?.mode == 0o600 }
  })
}

test "nothing is opened if a neighbor is loosened while the tree is being tightened"
    with scenarios {
  set_time_limit(120s)
  with_sample(() => {
    operation = each(1..=operations)
    (result, was_loosened) = sim.pause_at_file_operation(
      operation,
      1m,
      () => run_command(apply),
      _ => {
        // The first step has been taken, and the last tightening hasn't.
        modes = modes_now()
        if modes[1] != 0o700 or modes[5] != 0o620 { return false }
        main_host().run_function(() => file_details.chmod("tree/cases", 0o750))
        true
      },
    )

    if was_loosened == true {
      expect result.exit_code == 3 and not result.stdout.contains("open ")
      expect_no_harm_and_recovery()
    }
  })
}

// If it were seen in both folders, its two links would seem to be inside the tree.
test "no step is planned for a file with an outside link, even if it moves during the scan"
    with scenarios {
  set_time_limit(120s)
  tree = """
    ./ 0710 staff
    linked 0600 staff links=2
    minutes/ 0700 staff
    """
  with_tree(tree, () => {
    operation = each(1..=100)
    (result, moved) = sim.pause_at_file_operation(
      operation,
      1m,
      () => run_command("plan -g 100 tree -", input: "linked"),
      _ => main_host().run_function(() => io.rename("tree/linked", "tree/minutes/linked")),
    )

    if operation == 100 { expect moved is none }
    expect not result.stdout.contains("0600 -> ")
  })
}

// What a colleague may do in the folder "minutes" during a run.
type Slip = save_draft | loosen_neighbor | rename_paper

fn make_slip(slip: Slip) {
  match slip {
    :save_draft => {
      io.save("tree/minutes/draft", "secret")
      file_details.chmod("tree/minutes/draft", 0o644)
    }
    :loosen_neighbor => file_details.chmod("tree/minutes/april", 0o644)
    :rename_paper => io.rename("tree/minutes/march", "tree/minutes/withdrawn")
  }
}

fn top_mode() -> Int? {
  main_host().run_function(() => file_details.metadata("tree", follow: false))?.mode
}

// Returns the mode that the top folder had at the time.
fn slip_now(slip: Slip) -> Int? {
  main_host().run_function(() => make_slip(slip))
  top_mode()
}

test "a run never ends with a slip exposed, if that was made while the tree was shut"
    with scenarios {
  set_time_limit(120s)
  tree = """
    ./ 0700 staff
    minutes/ 0700 staff
    minutes/april 0600 staff
    minutes/march 0600 staff
    """
  with_tree(tree, () => {
    (operation, slip) = (each(1..=200), each(Slip.all))
    (result, mode_then) =
      sim.pause_at_file_operation(operation, 1m, () => run_command(apply), _ => slip_now(slip))

    if operation == 200 { expect mode_then is none }
    if mode_then != 0o700 { return }

    power_loss()
    shown = run_command("show -g 100 tree").stdout
    if result.exit_code == 0 {
      // The slip came before the scan, so the plan allowed for it.
      expect shown == "listable .\nreadable minutes/march\n"
    } else {
      expect shown == "" and top_mode() == 0o700
      expect result.stdout.contains("open     0700 -> 0750 .\n")
        == result.stdout.ends_with("tighten  0750 -> 0700 .\n")
    }
  })
}

// Saves a draft before each of a run's file operations in turn, and counts the runs that went on
// to open the tree, and had to shut it again.
fn count_near_misses() -> Int {
  var count = 0
  for operation in 1..=operations {
    main_host().run_function(() => {
      io.remove("tree/minutes/draft")
      file_details.chmod("tree", 0o700)
    })

    (result, mode_then) = sim.pause_at_file_operation(
      operation,
      1m,
      () => run_command(apply),
      _ => slip_now(:save_draft),
    )

    if mode_then is none { return count }
    if mode_then == 0o700 and result.stdout.contains("tighten  0750 -> 0700 .") { count += 1 }
  }

  panic("a run makes more operations than were tried")
}

test "the moment in which a new file can get past the last look doesn't grow with the files"
    with scenarios {
  set_time_limit(120s)
  tree = "./ 0700 staff\nminutes/ 0710 staff\nminutes/april 0600 staff\nminutes/march 0640 staff"
  with_tree(tree, () => {
    with_few = count_near_misses()
    main_host().run_function(() => {
      for number in 0..5 { io.save_private("tree/minutes/old-{number}", "text") }
    })

    expect with_few > 0 and count_near_misses() == with_few
  })
}

// These tests run the real main on a simulated machine, in a greenhouse that has a relay.
import server/scenarios { CommandResult, main_host, power_loss, run_command, write_file }
import ./scenes { expect_shown, open }
import ./two_lamps { by_hand, in_shed, press, run_until, start_panel }

with scenarios

const with_relay = by_hand.replace(`"name": "Shed",`, `"name": "Shed", "relay": true,`)

const refusal = CommandResult {
  exit_code: 1,
  stderr: "enough-light: another panel is running on this folder\n",
}

fn all_files() -> Map<Text, List<u8>> { main_host().edit_disk(disk => copy disk.files) }

test "a second panel is refused, a demo isn't, and neither changes a file" {
  in_shed(with_relay, () => {
    _ = start_panel()
    run_until(5m)
    before = all_files()
    expect run_command("shed", has_terminal: true) == refusal

    demo = open("shed --demo 2027-01-15")
    press(demo, "lo", "out of service")
    demo.type_text("q")
    expect demo.wait_for_exit(1s) == 0 and all_files() == before
  })
}

test "a panel that has ended, in any way, doesn't keep the next from starting" {
  in_shed(with_relay, () => {
    first = start_panel()
    match each("q", "kill", "power") {
      "q" => first.type_text("q")
      "kill" => first.signal(:kill)
      else => power_loss()
    }

    _ = first.wait_for_exit(1s)
    expect_shown(start_panel(), "on until 05:00")
  })
}

test "of three panels that start at once, just one runs" {
  in_shed(with_relay, () => {
    panels = [open("shed"), open("shed"), open("shed")]
    expect panels.filter_map(app => app.wait_for_exit(1s)) == [1, 1]
  })
}

test "adding or removing the relay while a panel runs doesn't let a second one in" {
  (before, after) = each((by_hand, with_relay), (with_relay, by_hand))
  in_shed(before, () => {
    _ = start_panel()
    write_file("shed/greenhouse.json", after)
    expect run_command("shed", has_terminal: true) == refusal
  })
}

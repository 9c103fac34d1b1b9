// These tests run the real main on a simulated machine.
import server/scenarios { CommandResult, read_file_bytes, run_command }

fn with_tool(scene: fn()) {
  scenarios.run(main, autostart: false, files: [("old/plate-0003.ppm", ""), ("file", "")], scene)
}

expect frame_name(7, 300) == "plate-0007.ppm"
expect frame_name(7, 12_000) == "plate-00007.ppm"

expect not is_leftover("plate-0300.ppm", 300) and not is_leftover("notes.txt", 300)
expect is_leftover("plate-0301.ppm", 300) and is_leftover("plate-00007.ppm", 300)

test "it saves as many frames as it's asked for" with scenarios {
  set_time_limit(120s)
  with_tool(() => {
    expect run_command("new --frames 2") == CommandResult {}
    for name in ["new/plate-0001.ppm", "new/plate-0002.ppm"] {
      frame = read_file_bytes(name) else panic("{name} is missing")
      expect frame.starts_with("P6\n1920 1080\n255\n") and frame.size == 17 + 1920 * 1080 * 3
    }

    expect read_file_bytes("new/plate-0003.ppm") is none
  })
}

test "it won't mix its frames with those of a longer run" with scenarios {
  with_tool(() => {
    stderr = "herds: plate-0003.ppm is from a longer run; remove it, or use another folder\n"
    expect run_command("old --frames 2") == CommandResult { exit_code: 1, stderr }
    expect read_file_bytes("old/plate-0001.ppm") is none
  })
}

test "it reports a wrong option, and a folder that can't be made" with scenarios {
  with_tool(() => {
    expect run_command("").exit_code == 2
    expect run_command("new --frames 0").exit_code == 2
    expect run_command("file").exit_code == 1
  })
}

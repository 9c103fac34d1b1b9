// These tests run the real main on a simulated machine.
import shlex
import server/scenarios { CommandResult, read_file, read_file_bytes, run_command, write_file }
import ./lens

// The machine starts with no files.
fn with_tool(scene: fn()) { scenarios.run(main, autostart: false, scene) }

const header = "P6\n1920 1080\n255\n"

fn count_blue(pixels: [u8]) -> Int {
  var count = 0
  for pixel in pixels.chunks(3) {
    if Int(pixel[2]) > Int(pixel[0]) + 10 and pixel[2] > pixel[1] { count += 1 }
  }

  count
}

// The rows at the foot of a plate, which hold the caption that says the seabed is imagined.
fn foot(ppm: [u8]) -> [u8] { ppm.last_items(1920 * 50 * 3) }

test "every frame is saved as drawn, with its caption, and only the last has any blue"
    with scenarios {
  set_time_limit(120s)
  with_tool(() => {
    expect run_command("new --frames 3 --seed 42") == CommandResult {}
    background = frame.background(42)
    captioned = background.ppm()
    var tale = Story(42)
    expect foot(captioned) != foot(frame.background(43).ppm())
    for number in 1..=3 {
      ppm = read_file_bytes("new/plate-000{number}.ppm") else panic("frame {number} is missing")
      expect ppm.starts_with(header) and ppm.size == header.size + 1920 * 1080 * 3
      expect foot(ppm) == foot(captioned)
      var sheet = copy background
      frame.draw(edit sheet, edit tale, story.step_of_frame(number, 3), lens.whole)
      expect ppm == sheet.ppm()
      blue = count_blue(ppm[header.size..])
      expect if number == 3 { 4_000 < blue < 20_000 } else { blue == 0 }
    }

    expect read_file_bytes("new/plate-0004.ppm") is none
  })
}

test "it won't mix its frames with those of a longer run" with scenarios {
  with_tool(() => {
    write_file("old/plate-0003.ppm", "")
    stderr = "herds: plate-0003.ppm is left from another run; remove it, or use another folder\n"
    expect run_command("old --frames 2") == CommandResult { exit_code: 1, stderr }
    expect read_file_bytes("old/plate-0001.ppm") is none
  })
}

test "it refuses a folder with a frame that no run of this length would write" with scenarios {
  name = each("plate-0000.ppm", "plate-1.ppm", "plate-99999999999999999999.ppm")
  with_tool(() => {
    write_file("odd/{name}", "kept")
    stderr = "herds: {name} is left from another run; remove it, or use another folder\n"
    expect run_command("odd --frames 1") == CommandResult { exit_code: 1, stderr }
    expect read_file("odd/{name}") == "kept" and read_file("odd/plate-0001.ppm") is none
  })
}

test "it reports a wrong option, and a folder that can't be made" with scenarios {
  with_tool(() => {
    expect run_command("").exit_code == 2
    expect run_command("new --frames 0").exit_code == 2

    write_file("file", "")
    expect run_command("file").exit_code == 1
  })
}

test "--list prints the frames of a plain sequence, and touches no folder" with scenarios {
  folder = each("-", "new", "old", "file")
  with_tool(() => {
    write_file("old/plate-0003.ppm", "")
    write_file("file", "")
    stdout = "1 1 0 320 122 1280 840\n2 60 4500 320 122 1280 840\n"
    expect run_command("{folder} --frames 2 --list") == CommandResult { stdout }
    expect run_command("{folder} --list").stdout.lines().size == 300
    expect scenarios.main_host().edit_disk(disk => disk.files.size) == 2
  })
}

test "time gathers speed in a plain sequence" with scenarios {
  with_tool(() => {
    stdout = """
      1 1 0 320 122 1280 840
      2 5 312 320 122 1280 840
      3 10 734 320 122 1280 840
      4 17 1267 320 122 1280 840
      5 26 1910 320 122 1280 840
      6 35 2663 320 122 1280 840
      7 47 3526 320 122 1280 840
      8 60 4500 320 122 1280 840

      """
    expect run_command("- -n 8 --list") == CommandResult { stdout }
  })
}

// Runs the command with a file of shots.
fn run_shots(arguments: Str, file: [u8]) -> CommandResult {
  write_file("film.txt", file)
  run_command("{arguments} --shots film.txt")
}

test "shots are listed straight through, and a year stands for its first step" with scenarios {
  with_tool(() => {
    file = "# The herds set out, and the sea appears.\n1 1 1 whole\n3 1 2 whole\n\n2\t59  60 whole\n2 60 60 whole\n"
    stdout = """
      1 1 0 320 122 1280 840
      2 1 25 320 122 1280 840
      3 1 51 320 122 1280 840
      4 2 77 320 122 1280 840
      5 59 4462 320 122 1280 840
      6 60 4500 320 122 1280 840
      7 60 4500 320 122 1280 840
      8 60 4500 320 122 1280 840

      """
    expect run_shots("- --list", file) == CommandResult { stdout }

    // A comment needn't be UTF-8.
    expect run_shots("- --list", concat(["#", [0xe9], file])) == CommandResult { stdout }
  })
}

test "bad shots are refused before anything is written or listed" with scenarios {
  to = each("new", "-", "- --list")
  with_tool(() => {
    backward = "# Time runs backward.\n2 1 20 whole\n\n2 19 30 whole\n2 30 40 at 900 500 9\n"
    expect run_shots(to, backward)
      == CommandResult { exit_code: 2, stderr: "herds: line 4: the years run backward\n" }
    expect run_shots(to, "# None.\n")
      == CommandResult { exit_code: 2, stderr: "herds: the file has no shots\n" }

    both = run_shots("{to} --frames 300", "1 60 60 whole\n")
    expect both.exit_code == 2 and both.stdout == "" and both.stderr.contains("--frames")

    write_file("folder/film.txt", "1 60 60 whole\n")
    for name in ["missing.txt", "folder"] {
      unread = run_command("{to} --shots {name}")
      expect unread.exit_code == 1 and unread.stdout == "" and unread.stderr.contains(name)
    }

    expect read_file_bytes("new/plate-0001.ppm") is none
  })
}

test "a film won't mix its frames with those of a longer one" with scenarios {
  with_tool(() => {
    write_file("old/plate-0003.ppm", "")
    stderr = "herds: plate-0003.ppm is left from another run; remove it, or use another folder\n"
    expect run_shots("old", "2 1 1 whole\n") == CommandResult { exit_code: 1, stderr }
  })
}

test "a view is centered on its point, and slid just into the plain" with scenarios {
  set_time_limit(120s)
  with_tool(() => {
    file = """
      1 10 10 at 900 500 4
      1 10 10 at 320 122 2
      1 10 10 at 1599 961 8
      1 20 30 at 900 500 3
      1 30 30 at 900 500 8
      1 30 30 at 400 900 1
      1 30 30 follow skiff 1
      """
    stdout = """
      1 10 687 740 395 320 210
      2 10 687 320 122 640 420
      3 10 687 1440 857 160 105
      4 30 2212 687 360 427 280
      5 30 2212 820 448 160 105
      6 30 2212 320 122 1280 840
      7 30 2212 320 122 1280 840

      """
    expect run_shots("- --list", file) == CommandResult { stdout }
  })
}

test "a glide starts from the last view, or from the whole plain" with scenarios {
  with_tool(() => {
    file = "2 1 2 at 520 780 4 glide\n1 59 59 at 1400 300 8\n4 59 60 whole glide\n"
    stdout = """
      1 1 38 340 399 800 525
      2 2 77 360 675 320 210
      3 59 4424 1320 248 160 105
      4 59 4443 1070 216 440 289
      5 59 4462 820 185 720 473
      6 59 4481 570 153 1000 656
      7 60 4500 320 122 1280 840

      """
    expect run_shots("- --list", file) == CommandResult { stdout }
  })
}

test "a followed elder is in the middle of the view, in any film of that seed" with scenarios {
  set_time_limit(120s)
  var tale = Story(42)
  tale.advance_to(153)
  elder = tale.plain.boats.hulls[tale.elder_of(:stern_trawler) else panic("the sea has them")]
  (x, y) = (elder.at.point().x + 320.0 - 80.0, elder.at.point().y + 122.0 - 52.5)
  with_tool(() => {
    short = run_shots("- --list --seed 42", "1 3 3 follow sturgeon 8\n").stdout
    ["1", "3", "153", left, top, "160", "105"] = short.words().list() else panic("{short}")
    expect left.to_float() is some(n) and (n - x).abs() < 2.0
    expect top.to_float() is some(n) and (n - y).abs() < 2.0

    file = "1 1 1 follow skiff 1\n2 1 3 follow sturgeon 8 glide\n1 3 9 follow mother 2\n"
    long = run_shots("- --list --seed 42", file).stdout
    expect long.lines()[0] == "1 1 0 320 122 1280 840"
    expect long.lines()[2] == "3 3 153 {left} {top} 160 105"
  })
}

// This test and the next pin the boats' paths, so any change to the herds' habits will show here.
test "each kind's elder is where it always has been in the default sea" with scenarios {
  set_time_limit(120s)
  with_tool(() => {
    file = """
      1 5 5 follow skiff 8
      1 10 10 follow launch 8
      1 15 15 follow seiner 8
      1 20 20 follow common 8
      1 25 25 follow sturgeon 8
      1 30 30 follow mother 8
      """
    stdout = """
      1 5 306 580 785 160 105
      2 10 687 1306 613 160 105
      3 15 1068 1161 604 160 105
      4 20 1450 942 159 160 105
      5 25 1831 423 527 160 105
      6 30 2212 628 453 160 105

      """
    expect run_shots("- --list", file) == CommandResult { stdout }
  })
}

test "the followed sturgeon trawler of seed 471 walks on, and doesn't circle" with scenarios {
  set_time_limit(120s)
  with_tool(() => {
    file = "1 36 36 follow sturgeon 8\n5 36 46 follow sturgeon 8\n"
    stdout = """
      1 36 2670 793 387 160 105
      2 37 2822 798 386 160 105
      3 40 2975 851 371 160 105
      4 41 3127 897 405 160 105
      5 44 3280 936 476 160 105
      6 46 3433 966 515 160 105

      """
    expect run_shots("- -s 471 --list", file) == CommandResult { stdout }
  })
}

test "shots from another editor are listed, though FOLDER names a file" with scenarios {
  with_tool(() => {
    write_file("notes.txt", "Not a folder.\n")
    file = "\u{feff}# From another editor.\r\n002 1 2 at 1599 122 5 glide\r\n\r\n1 2 2 whole\r\n"
    stdout = "1 1 38 832 122 768 504\n2 2 77 1344 122 256 168\n3 2 77 320 122 1280 840\n"
    expect run_shots("notes.txt --list --credit -Ada-", file) == CommandResult { stdout }
  })
}

test "the credit is checked before the shots are read, and no refusal makes a folder"
    with scenarios {
  (arguments, exit_code, reason) = each(
    ("--shots film.txt", 2, "no shots"),
    ("--shots missing.txt", 1, "missing.txt"),
    ("--shots missing.txt --credit 'Salt & rust'", 2, "--credit"),
  )

  with_tool(() => {
    write_file("film.txt", "# Nothing yet.\n\n")
    refusal = run_command("out {arguments}")
    expect refusal.exit_code == exit_code and refusal.stdout == ""
    expect refusal.stderr.contains(reason)
    expect not scenarios.main_host().edit_disk(disk => disk.is_folder("out"))
  })
}

// Runs a film, and compares each saved frame with one that's drawn afresh.
fn check_saved_film(file: Str, frames: Int, last_step: Int) {
  background = frame.background(1960)
  var tale = Story(1960)
  with_tool(() => {
    expect run_shots("out", file) == CommandResult {}
    Plan.cut(shots.parse(file)).film(1960).play(next => {
      var sheet = copy background
      frame.draw(edit sheet, edit tale, next.step, next.view.lens())
      expect read_file_bytes("out/plate-{next.number.zero_pad(4)}.ppm") == sheet.ppm()
    })

    expect tale.step == last_step
      and read_file_bytes("out/plate-{(frames + 1).zero_pad(4)}.ppm") is none
  })
}

test "a film's frames are saved as they're listed" with scenarios {
  set_time_limit(120s)
  check_saved_film("2 1 2 follow seiner 6\n1 2 3 whole glide\n", frames: 3, last_step: 153)
}

test "a frame is the same whether it's drawn alone, held, or reached by other shots"
    with scenarios {
  set_time_limit(240s)

  // Each frame has the last one's step, its view, both or neither. The last comes back to a view.
  file = """
    2 1 1 whole
    1 1 1 at 400 900 1
    1 1 2 whole
    1 2 2 at 520 780 4
    2 2 2 at 520 780 4 glide
    1 2 2 at 521 780 4
    1 2 2 whole
    """
  check_saved_film(file, frames: 9, last_step: 77)
}

test "repeats are listed like any other frames" with scenarios {
  with_tool(() => {
    file = "2 59 59 at 570 790 6\n2 59 60 at 570 790 6\n2 60 60 at 570 790 6\n2 60 60 whole glide\n2 60 60 whole\n"
    stdout = """
      1 59 4424 463 720 213 140
      2 59 4424 463 720 213 140
      3 59 4462 463 720 213 140
      4 60 4500 463 720 213 140
      5 60 4500 463 720 213 140
      6 60 4500 463 720 213 140
      7 60 4500 392 421 747 490
      8 60 4500 320 122 1280 840
      9 60 4500 320 122 1280 840
      10 60 4500 320 122 1280 840

      """
    expect run_shots("- --list", file) == CommandResult { stdout }
  })
}

test "a bad shot after one that follows is named" with scenarios {
  set_time_limit(120s)
  with_tool(() => {
    stderr = "herds: line 2: X must be a whole number from 320 to 1599, and Y from 122 to 961\n"
    expect run_shots("- --list", "2 1 2 follow mother 8\n2 2 3 at 1600 500 2\n")
      == CommandResult { exit_code: 2, stderr }
  })
}

const open_day = "This seabed is imagined. Made for the museum's open day (2027)."

fn credit_option(text: Str) -> Text { shlex.join(["--credit", text]) }

test "a credit leaves the list as it is" with scenarios {
  padding = " ".repeat(400)
  option = credit_option(each(open_day, padding + open_day + padding, "", "-Ada-"))
  with_tool(() => {
    plates = "1 1 0 320 122 1280 840\n2 60 4500 320 122 1280 840\n"
    expect run_command("- --frames 2 --list {option}") == CommandResult { stdout: plates }

    stdout = "1 1 38 340 399 800 525\n2 2 77 360 675 320 210\n3 60 4500 320 122 1280 840\n"
    expect run_shots("- --list {option}", "2 1 2 at 520 780 4 glide\n1 60 60 whole\n")
      == CommandResult { stdout }
  })
}

test "a bad credit is refused before anything is written or listed" with scenarios {
  to = each("new", "new --frames 3", "new --shots film.txt", "-", "- --frames 2 --list")
  odd = "has a character other than A to Z, a to z, digits, spaces and . , : - ' ( )"
  wide = "would be wider than the plain, which is 1280 pixels"
  with_tool(() => {
    write_file("film.txt", "1 1 1 whole\n")
    for (text, fault) in [
      ("Musée du sel", odd),
      ("First line\nSecond line", odd),
      ("W".repeat(100), wide),
    ] {
      expect run_command("{to} {credit_option(text)}")
        == CommandResult { exit_code: 2, stderr: "herds: --credit {fault}\n" }
    }

    expect read_file_bytes("new/plate-0001.ppm") is none
  })
}

test "a credit is at the foot of every frame, with its note at the head, and changes nothing between"
    with scenarios {
  set_time_limit(120s)
  with_tool(() => {
    file = "1 1 1 whole\n1 2 2 at 520 780 4\n"
    expect run_shots("out {credit_option(open_day)}", file) == CommandResult {}
    expect run_shots("usual", file) == CommandResult {}
    credited = frame.background(1960, captions.read_credit(open_day)).ppm()
    for name in ["plate-0001.ppm", "plate-0002.ppm"] {
      ppm = read_file_bytes("out/{name}") else panic("{name} is missing")
      usual = read_file_bytes("usual/{name}") else panic("the usual {name} is missing")
      expect foot(ppm) == foot(credited) and foot(ppm) != foot(usual)
      (head, above) = (header.size + 1920 * 105 * 3, ppm.size - foot(ppm).size)
      expect ppm[..head] == credited[..head] and ppm[..head] != usual[..head]
      expect ppm[head..above] == usual[head..above]
    }
  })
}

test "the help shows --credit, with an example" with scenarios {
  with_tool(() => {
    help = run_command("--help").stdout
    expect help.contains("--credit TEXT") and help.contains("--credit \"Made by Ada, 2027.\"")
  })
}

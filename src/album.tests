import sim
import tasks
import server/scenarios { read_file, run_command }

expect frame_name(7, 300) == "plate-0007.ppm"
expect frame_name(7, 12_000) == "plate-00007.ppm"

test is_leftover {
  "plate-0001.ppm", 300                 => false
  "plate-0300.ppm", 300                 => false
  "notes.txt", 300                      => false
  "plate-.ppm", 300                     => false
  "plate-best.ppm", 300                 => false
  "plate-0301.png", 300                 => false
  "plate-0301.ppm", 300                 => true
  "plate-00007.ppm", 300                => true
  "plate-7.ppm", 300                    => true
  "plate-0000.ppm", 300                 => true
  "plate--001.ppm", 300                 => true
  "plate-+001.ppm", 300                 => true
  "plate-99999999999999999999.ppm", 300 => true
}

test "a run's own frames are never leftovers, and its neighbors are" (before: u32, after: u32) {
  (number, count) = (Int(before) + 1, Int(before) + 1 + Int(after))
  expect not is_leftover(frame_name(number, count), count)
  expect is_leftover(frame_name(0, count), count)
  expect is_leftover(frame_name(count + 1, count), count)
}

// Stands in for main, without the drawing. It saves two frames that hold just a word.
fn save_words() -> u8 {
  [folder, word] = Env.args() else panic("it takes a folder and a word")
  {
    album = Album.open("{folder}", 2)
    for number in 1..=2 { album.save(number, "{word}") }
  } catch _ {
    return 1
  }

  0
}

fn words_in(folder: Str) -> Text {
  [1, 2].map(number => read_file("{folder}/{frame_name(number, 2)}") else "-").join("")
}

test "whenever a second run starts, it's refused or has the folder to itself" with scenarios {
  scenarios.run(save_words, autostart: false, () => {
    if each(false, true) { expect run_command("out C").exit_code == 0 }
    (operation, name) = (each(1..=60), each("out", "./out/"))
    (first, second) = sim.pause_at_file_operation(
      operation,
      1m,
      () => run_command("out A"),
      _ => {
        before = words_in("out")
        exit_code = run_command("{name} B").exit_code
        expect (exit_code, words_in("out")) == (0, "BB")
          or (exit_code, words_in("out")) == (1, before)
        (exit_code, before)
      },
    )

    if operation == 60 { expect second is none }  // So no operation was left out.

    // The first run isn't disturbed, and its frames are replaced only if it had finished.
    expect first.exit_code == 0
    expect words_in("out") == if second == (0, "AA") { "BB" } else { "AA" }
  })
}

test "of three runs that start together, any that goes ahead leaves only its own frames"
    with scenarios {
  scenarios.run(save_words, autostart: false, () => {
    words = ["A", "B", "C"]
    codes = simulate(only: [], () => tasks.map(words, word => run_command("out {word}").exit_code))
    expect codes.all(code => code is 0 | 1)
    expect any i, word in words { codes[i] == 0 and words_in("out") == word.repeat(2) }
  })
}

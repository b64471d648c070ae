// The pictures that --matrix draws.
import random
import server/scenarios { CommandResult, run_command }
import ../main { gang_outcome_of, report_on, with_tool }
import ../worlds { random_world }
import ./printed { times_of }

data Drawn { time: Int, words: List<Text> }

fn pictures_in(printed: Str) -> List<Drawn> {
  var pictures = List<Drawn>()
  for block in printed.split_text("\n\n") {
    if not block.starts_with("At ") { break }
    pictures.push(Drawn {
      time: times_of(block, "At")[0],
      words: block.words().map(word => "{word}"),
    })
  }

  pictures
}

test "--matrix draws each change before the report, with fills and merges" with scenarios {
  input = "a 2 0s 1 10ms\nb 2 0s 1 50ms\nc 2 0s 1 50ms\nd 2 0s 1 20ms\n"
  pictures = """
    At 0.000000
      row 1  ##..  a
             ..##  b
      row 2  ##..  c
             ..##  d

    At 0.010000
      row 1  ##..  c
             ..##  d
      row 2  ..##  b
             ++..  c

    At 0.040000
      row 1  ..##  b
             ##..  c

    At 0.060000
      row 1  ..##  b

    At 0.070000
      no jobs


    """
  with_tool(() => {
    plain = run_command("-c 4 -s 0s", input: input).stdout
    expect run_command("-c 4 -s 0s --matrix", input: input)
      == CommandResult { stdout: pictures + plain }
  })
}

test "--matrix shows the machine falling idle" with scenarios {
  with_tool(() => {
    printed = run_command("-c 2 -s 0s --matrix", input: "a 2 0s 1 1s\nb 2 1h 1 1s").stdout
    expect printed.contains("  row 1  ##  a\n\nAt 1.000000\n  no jobs\n\nAt 3600.000000\n")
  })
}

test "the pictures show each job's arrival and its finish, less than a turn late" (seed: u32)
    with scenarios {
  var rng = random.new(seed)
  world = random_world(edit rng)
  outcome = gang_outcome_of(world)
  with_tool(() => {
    pictures = pictures_in(report_on(world, "--matrix"))
    for at, job in world.jobs {
      is_drawn = pictures.map(each => each.words.has("job{at}"))
      comes = is_drawn.find(true) else panic("the job is never drawn")
      goes = comes + is_drawn.count(each => each)
      expect goes < pictures.size and not is_drawn[comes..goes].has(false)
      expect 0 <= pictures[comes].time - job.arrival < world.machine.quantum
      expect 0 <= pictures[goes].time - outcome.jobs[at].finish < world.machine.quantum
    }
  })
}

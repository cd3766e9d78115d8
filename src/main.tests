// These tests run the real main on a simulated machine.
import tasks
import server/scenarios { CommandResult, run_command, start_command }
import ./rationing/machine { Name, Part }
import ./rationing/outing { Outing, Takes }
import ./rationing/samples { asking, exhibition, limited, lit, movable, on, original, thomas }

const museum: Str = embed "../examples/museum.json"
const museum_report: Str = embed "../examples/museum.txt"

fn with_tool(scene: fn()) {
  scenarios.run(main, autostart: false, files: [("museum.json", museum)], scene)
}

// Runs the example with one piece of its text changed.
fn run_changed(from: Str, to: Str) -> CommandResult {
  expect museum.contains(from)
  run_command("-", input: museum.replace(from, to))
}

fn run_with(machines: [Machine], requests: [Request], args: Str = "-") -> CommandResult {
  run_command(args, input: json.encode(Input { machines, requests }))
}

fn rejection(message: Str) -> CommandResult {
  CommandResult { exit_code: 1, stderr: "ration: {message}\n" }
}

// The output and the exit codes.

test "the example, from a file and from standard input" with scenarios {
  with_tool(() => {
    expect run_command("museum.json") == CommandResult { stdout: museum_report }
    expect run_command("-", input: museum) == CommandResult { stdout: museum_report }
    expect run_command("-", input: `{"machines": [], "requests": []}`) == CommandResult {}
  })
}

test "a grant in the JSON output can be booked, and then counts in the next run" with scenarios {
  with_tool(() => {
    first = json.parse(run_command("--json museum.json").stdout)
    gala = first.root().item(0)
    expect gala.at("verdict").text() == "granted"
    expect gala.at("machine").text() == "Thomas 1850"

    // The same request is made again for a later date, when nothing is left.
    input = museum
      .replace("2027-02-06", "2027-09-01")
      .replace(`"booked": [`, "\"booked\": [{gala.at("outing").json()},")
    second = json.parse(run_command("--json -", input: input).stdout)
    again = second.root().item(0)
    expect again.at("machine").text() == "Thomas replica"
    expect again.at("limits").json()
      == `[{"machine":"Thomas 1850","part":"carry lever","measure":"turns","reason":`
        + `"allows 500 turns in the 365 days to 2027-09-01, and other outings use 500"}]`
  })
}

test "a limit that stops both more days and more turns is given once" with scenarios {
  machines: List<Machine> = [thomas([on("2027-06-01", 450)])]
  requests: List<Request> = [asking("Thomas 1850", on("2027-01-10/2027-01-11", 60))]
  var collection = Collection(machines)
  expect collection.allocate(requests)[0].limits.size == 1
  with_tool(() => {
    expect run_with(machines, requests, "--json -").stdout.count(`"reason"`) == 1
    expect run_with(machines, requests).stdout == """
      show (demonstration, rank 1): shortened
        asked: Thomas 1850, 2027-01-10/2027-01-11 (2 days), 60 turns a day
        given: Thomas 1850, 2027-01-10 (1 day), 50 turns a day
        limit: lever of Thomas 1850 allows 500 turns in the 365 days to 2027-06-01, and other outings use 450

      """
  })
}

test "a name can't forge a line of the report" with scenarios {
  with_tool(() => {
    expect run_changed(`"film"`, `"film\n  given: x"`).stdout.lines().size
      == museum_report.lines().size
  })
}

test "a missing file and a missing operand end with 2" with scenarios {
  with_tool(() => {
    expect run_command("x")
      == CommandResult { exit_code: 2, stderr: "ration: \"x\": no such file or folder\n" }
    expect run_command("").exit_code == 2
    expect run_command("--help").stdout.contains("usage")
  })
}

test "a reader that goes away ends the tool with 141" with scenarios {
  with_tool(() => {
    process = start_command("museum.json")
    process.close_output()
    expect process.wait_for_exit(1m) == 141
  })
}

// Input that's malformed.

test "a mistake in the input is reported, and nothing is decided" with scenarios {
  with_tool(() => {
    expect run_changed(`"booked"`, `"boked"`)
      == rejection(`"machines[0]": line 26: boked isn't allowed here. Did you mean booked?`)
    expect run_changed(`"turns_per_day": 150`, `"turns_per_day": 1.5`)
      == rejection(`"machines[0].booked[0].turns_per_day": must be a whole number`)
    expect run_changed(`"limit": 500`, `"limit": -1`)
      == rejection(`"machines[0].parts[0].allowances[0].limit": must be at least 0`)
    expect run_changed(`"limit": 500`, `"limit": 500, "limit": 900`)
      == rejection(`"machines[0].parts[0].allowances[0].limit": appears twice`)
    expect run_changed(`"window_days": 30`, `"window_days": 0`)
      == rejection(`"machines[0].parts[1].allowances[1].window_days": must be 1 to 3652425`)
    expect run_changed(`"kind": "replica",`, ` `) == rejection(`"machines[2].kind": is needed`)
    expect run_changed(`"light"`, `"turns"`)
      == rejection(`"machines[0].parts[2]": is a paper, so it can't have an allowance of turns`)
    expect run_changed(`06-10", "takes": "machine"`, `06-10", "takes": "papers"`)
      == rejection(`"requests[2].outing": can't turn the crank if it takes only papers`)
    expect run_changed(`"min_days": 21`, `"min_days": 62`)
      == rejection(`"requests[1]": has a min_days that's more than it asks for`)
    expect run_changed(`"min_days": 21`, `"min_turns_per_day": 1`)
      == rejection(`"requests[1]": has a min_turns_per_day that's more than it asks for`)
    expect run_changed(`"id": "film"`, `"id": "gala"`) == rejection(`two requests have the id gala`)
    expect run_changed(`"name": "Thomas 1865"`, `"name": "Thomas 1866"`)
      == rejection(`machine Thomas 1850 lists Thomas 1865, which isn't another machine`)
    expect run_changed(`"name": "Thomas 1865"`, `"name": "Thomas 1850"`)
      == rejection(`two machines are named Thomas 1850`)
    expect run_changed(`"case"`, `"manual"`)
      == rejection(`machine Thomas 1850 has two parts named manual`)
    expect run_changed(`{ "name": "body" }`, ` `)
      == rejection(`machine Thomas replica needs at least one part that isn't a paper`)
    expect run_changed(`"machine": "Thomas 1850"`, `"machine": "thomas 1850"`)
      == rejection(`request gala is for thomas 1850, which isn't a machine`)
    expect run_changed(`"machine": "Thomas 1850"`, `"machine": "Thomas replica"`)
      == rejection(`request carry study requires an original, but Thomas replica is a replica`)
  })
}

// Changes one byte of the example, or truncates it there.
test "damaged input doesn't crash or hang the program" (position: u16, new_byte: u8?) {
  var input = copy museum.bytes
  index = Int(position) % input.size
  if new_byte is some(byte) { input[index] = byte } else { input.truncate(index) }
  _ = tasks.isolated(
    limits: tasks.Limits { cpu: :total(10s), memory: 1 << 28 },
    () => report.as_text(decide(input) catch _ { [] }).size,
  )
}

// Bookings of papers.

const unmarked_manual = limited("manual", :light, 12000, 365)
const letter = Part { name: "letter", is_paper: true }

// A showing in November has used 12000 lux-hours, and a spring show asks for as many again.
fn run_spring_show(papers: [Part], november_takes: Takes, args: Str = "-") -> CommandResult {
  november = Outing { ..lit("2026-11-01/2026-11-30", 400), takes: november_takes }
  spring = lit("2027-03-01/2027-03-30", 400)
  machine = original("Thomas 1850", [Part { name: "case" }] + papers, [november])
  show = Request { ..exhibition("Thomas 1850", spring), id: "spring show" }
  run_with([machine], [show], args)
}

test "a booking of papers is a mistake if no part is marked as one" with scenarios {
  with_tool(() => {
    expect run_spring_show([unmarked_manual], :papers, each("-", "--json -")) == rejection(
      "machine Thomas 1850 has a booking of papers on 2026-11-01/2026-11-30, but has no papers"
    )
  })
}

test "a booking that takes the manual uses up its light" with scenarios {
  refusal = CommandResult {
    stdout: """
      spring show (exhibition, rank 1): refused
        asked: Thomas 1850, 2027-03-01/2027-03-30 (30 days), 400 lux-hours a day
        limit: manual of Thomas 1850 allows 12000 lux-hours in the 365 days to 2027-03-01, and other outings use 12000

      """,
  }

  with_tool(() => {
    expect run_spring_show([Part { ..unmarked_manual, is_paper: true }], :papers) == refusal
    expect run_spring_show([unmarked_manual], :everything) == refusal
    expect run_spring_show([unmarked_manual], :machine) == refusal
  })
}

test "a booking of missing papers is a mistake even with no wear and no request" with scenarios {
  machine = original(
    "Thomas 1850",
    [Part { name: "case" }, unmarked_manual],
    [
      on("2026-01-05", takes: :machine),
      on("2028-06-01", takes: :papers),
      on("2026-02-02", takes: :papers),
    ],
  )
  sister = original("Thomas 1865", [Part { name: "case" }, letter])
  mistake =
    rejection("machine Thomas 1850 has a booking of papers on 2028-06-01, but has no papers")
  with_tool(() => {
    expect run_with([machine], []) == mistake
    expect run_with([Machine { ..machine, substitutes: [sister.name] }, sister], []) == mistake
  })
}

test "a booking of papers is charged only to the parts that are marked" with scenarios {
  grant = CommandResult {
    stdout: """
      spring show (exhibition, rank 1): granted
        given: Thomas 1850, 2027-03-01/2027-03-30 (30 days), 400 lux-hours a day

      """,
  }

  with_tool(() => {
    expect run_spring_show([unmarked_manual, letter], :papers) == grant
  })
}

// Lists of substitutes.

// Thomas 1850 has no turns to give, its replica is out that day, and Thomas 1865 is free.
fn run_gala(substitutes: [Name], sisters_substitutes: [Name] = []) -> CommandResult {
  day = on("2027-01-01")
  machines: List<Machine> = [
    Machine { ..original("Thomas 1850", [limited("gear", :turns, 0, 1)]), substitutes },
    Machine { ..original("Thomas replica", [Part { name: "body" }], [day]), kind: :replica },
    Machine {
      ..original("Thomas 1865", [Part { name: "drum" }]),
      substitutes: sisters_substitutes,
    },
  ]
  gala = Request { ..asking("Thomas 1850", Outing { ..day, turns_per_day: 1 }), id: "gala" }
  run_with(machines, [gala])
}

test "a substitute that's listed twice is a mistake" with scenarios {
  with_tool(() => {
    expect run_gala(["Thomas replica", "Thomas replica"])
      == rejection("machine Thomas 1850 lists Thomas replica twice as a substitute")
  })
}

test "of several repeated substitutes, the first to be mentioned again is named" with scenarios {
  with_tool(() => {
    expect run_gala(["Thomas replica", "Thomas 1865", "Thomas 1865", "Thomas replica"])
      == rejection("machine Thomas 1850 lists Thomas 1865 twice as a substitute")
  })
}

test "machines may share a substitute, and sisters may list each other" with scenarios {
  proposal = CommandResult {
    stdout: """
      gala (demonstration, rank 1): substituted
        asked: Thomas 1850, 2027-01-01 (1 day), 1 turn a day
        given: Thomas 1865, 2027-01-01 (1 day), 1 turn a day
        limit: gear of Thomas 1850 allows 0 turns on 2027-01-01, and other outings use 0

      """,
  }

  with_tool(() => {
    expect run_gala(["Thomas replica", "Thomas 1865"], ["Thomas replica", "Thomas 1850"])
      == proposal
  })
}

// Requests that can move.

test "an exhibition moves past the rest that follows a booking" with scenarios {
  request = movable(on("2027-03-01/2027-08-31"), "2027-03-01/2027-03-31", :exhibition)
  machine = thomas([on("2027-02-15")])
  with_tool(() => {
    expect run_with([machine], [request]).stdout == """
      show (exhibition, rank 1): moved
        asked: Thomas 1850, 2027-03-01/2027-08-31 (184 days), may start 2027-03-01/2027-03-31
        given: Thomas 1850, 2027-03-02/2027-09-01 (184 days)
        limit: lever of Thomas 1850 is out on 2027-02-15, and rests 14 days between outings

      """
    expect run_with([thomas([])], [request]).stdout == """
      show (exhibition, rank 1): granted
        given: Thomas 1850, 2027-03-01/2027-08-31 (184 days)

      """
    printed = json.parse(run_with([machine], [request], "--json -").stdout)
    expect printed.root().item(0).at("verdict").text() == "moved"
    expect printed.root().item(0).at("outing").at("dates").text() == "2027-03-02/2027-09-01"
  })
}

test "a may_start of just the first day is the same as none" with scenarios {
  machine = thomas([on("2027-02-15")])
  request = movable(on("2027-03-01/2027-08-31"), "2027-03-01", :exhibition)
  with_tool(() => {
    expect run_with([machine], [each(request, Request { ..request, may_start: none })]).stdout
      == """
        show (exhibition, rank 1): refused
          asked: Thomas 1850, 2027-03-01/2027-08-31 (184 days)
          limit: lever of Thomas 1850 is out on 2027-02-15, and rests 14 days between outings

        """
  })
}

// A Request can't hold a mistaken may_start, so this writes it into the JSON.
fn run_may_start(dates: Str, may_start: Str) -> CommandResult {
  input = Input { machines: [thomas([])], requests: [asking("Thomas 1850", on(dates))] }
  run_command(
    "-",
    input: json.encode(input).replace(`"rank"`, "\"may_start\":\"{may_start}\",\"rank\""),
  )
}

test "a may_start has the first day, at most 366 days, and room for the whole outing"
    with scenarios {
  without_first_day =
    rejection(`"requests[0]": has a may_start that doesn't include the first day that it asks for`)
  with_tool(() => {
    expect run_may_start("2027-03-01", "2027-03-02/2027-03-31") == without_first_day
    expect run_may_start("2027-03-01/2027-03-09", "2027-03-02") == without_first_day
    expect run_may_start("2027-03-01", "2027-02-01/2027-02-28") == without_first_day
    expect run_may_start("2027-03-01", "2027-01-01/2028-01-02")
      == rejection(`"requests[0]": has a may_start that's longer than 366 days`)
    expect run_may_start("9999-12-01/9999-12-10", "9999-12-01/9999-12-23")
      == rejection(`"requests[0]": has a may_start that would let its outing end after 9999-12-31`)
    expect run_may_start("2027-03-01", "2027-03-31/2027-03-01") == rejection(
      `"requests[0].may_start": must be a date, or a first and a last date such as 2027-03-01/2027-03-10`
    )
    expect run_may_start("2027-03-01", "2027-01-01/2028-01-01").stdout.contains("granted")
    expect run_may_start("9999-12-01/9999-12-10", "9999-12-01/9999-12-22").stdout
      .contains("granted")
  })
}

test "of two rules that a may_start breaks, the first is reported" with scenarios {
  with_tool(() => {
    expect run_may_start("9999-12-01/9999-12-10", "9998-01-01/9999-11-30") == rejection(
      `"requests[0]": has a may_start that doesn't include the first day that it asks for`
    )
    expect run_may_start("9999-12-01/9999-12-10", "9998-01-01/9999-12-31")
      == rejection(`"requests[0]": has a may_start that's longer than 366 days`)
  })
}

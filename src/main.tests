// These tests run the real main, and the real C library, on a simulated machine. Those here are
// about its input and its documents, and end_to_end/ has a file for each subject of the report.
import server/scenarios { CommandResult, run_command, write_file }
import ./helpers { field_of, plan_of }

// Runs the scene on a machine that has this plan in the file `plan`, and nothing in `empty`.
pub fn with_plan(plan: Str, scene: fn()) {
  scenarios.run(main, autostart: false, files: [("plan", plan), ("empty", "")], scene)
}

pub const price_plan =
  plan_of("db export", [field_of("price", "float %.2f")], offered: ["text exact"])

// Input

test "other columns may have names in another encoding" with scenarios {
  with_plan(price_plan, () => {
    // These are the Russian for name and sex, in Windows-1251.
    (name, sex): (List<u8>, List<u8>) = ([0xc8, 0xec, 0xff], [0xcf, 0xee, 0xeb])
    write_file("people", concat(["price,", name, ",", sex, "\n19.99,", name, ",", sex, "\n"]))
    outcome = run_command("plan people")
    expect outcome.stderr == "" and outcome.exit_code == 0
    expect outcome.stdout.contains("1 of 1 value preserved")
  })
}

test "input that can't be used gives no verdict" with scenarios {
  with_plan(price_plan, () => {
    expect run_command("plan absent")
      == CommandResult { exit_code: 2, stderr: "rehearse: absent: no such file or folder\n" }
    expect run_command("plan empty") == CommandResult {
      exit_code: 2,
      stderr: "rehearse: empty: there's no column named \"price\"\n",
    }

    expect run_command("empty empty") is CommandResult { exit_code: 2, stdout: "", .. }
    expect run_command("plan") is CommandResult { exit_code: 2, stdout: "", .. }
  })
}

test "a dataset with no values in any field gives no verdict" with scenarios {
  plan = plan_of("db export", [field_of("price", "double %.2f")], offered: ["text exact"])
  with_plan(plan, () => {
    write_file(
      "extract",
      each("name,price\n", "name,price\nbolt,\nnut, \n", "price", "n,price\n1,\n"),
    )
    expect run_command("plan extract") == CommandResult {
      exit_code: 2,
      stderr: "rehearse: extract: the dataset has no values to rehearse\n",
    }
  })
}

// The help and the README

test "the help shows --only" with scenarios {
  with_plan(price_plan, () => {
    expect run_command("--help").stdout.contains("--only COLUMN")
  })
}

const readme: Str = embed "../README.md"
const example_plan: Str = embed "../example/plan.json"
const example_data: Str = embed "../example/accounts.csv"

test "the README shows the example's files and its report" with scenarios {
  with_plan(example_plan, () => {
    write_file("accounts", example_data)
    outcome = run_command("plan accounts")
    expect outcome.exit_code == 1 and readme.contains("```text\n{outcome.stdout}```")
    expect readme.contains(example_plan) and readme.contains(example_data)
  })
}

// `mirror`, which looks up each diagram's mirror image.
import random
import server/scenarios { CommandResult, run_command, write_file }
import ../model
import ./scenes {
  granny, left_trefoil, one_missing, right_trefoil, signed_eight, square, trefoil, with_mixed_sizes,
  with_signed_register, with_tool,
}

test "mirror looks up the diagram with over and under exchanged" with scenarios {
  with_tool(() => {
    _ = run_command("add r two")
    expect run_command("mirror r", input: trefoil)
      == CommandResult { stdout: "1\tO1 U2 O3 U1 O2 U3\tsame code\n" }

    (left, right) = ("O1 O2 U2 O3 U1 U3", "U1 U2 O2 U3 O1 O3")
    _ = run_command("add r", input: left)
    expect run_command("mirror r", input: right)
      == CommandResult { stdout: "3\tO1 O2 U2 O3 U1 U3\n" }
    expect run_command("mirror r", input: left) == CommandResult {
      exit_code: 1,
      stdout: "not registered\tO1 O2 U1 O3 U3 U2\n",
      stderr: one_missing,
    }
  })
}

test "a mirror image has its signs reversed, and the same code only if they agree" with scenarios {
  images = """
    7\tO1+ U2+ O3+ U1+ O2+ U3+
    3\tO1- U2- O3- U1- O2- U3-
    2\tO1 U2 O3 U1 O2 U3\tsame code
    8\tO1+ U2- O3- U1+ O4+ U3- O2- U4+\tsame code
    6\tO1+ U2+ O3+ U1+ O2+ U3+ O4- U5- O6- U4- O5- U6-\tsame code
    not registered\tO1- U2- O3- U1- O2- U3- O4- U5- O6- U4- O5- U6-

    """

  with_signed_register(() => {
    input = left_trefoil + right_trefoil + trefoil + signed_eight + square + granny
    expect run_command("mirror r", input: input)
      == CommandResult { exit_code: 1, stdout: images, stderr: one_missing }
  })
}

test "mirror says same code even of a diagram that isn't registered" with scenarios {
  with_mixed_sizes(() => {
    write_file("asked", "U1 U2 O2 U3 O1 O3\nO1 O2 U2 O3 U1 U3\nU4 O4\n")
    expect run_command("mirror r asked") == CommandResult {
      exit_code: 1,
      stdout: "1\tO1 O2 U2 O3 U1 U3\nnot registered\tO1 O2 U1 O3 U3 U2\n"
        + "not registered\tO1 U1\tsame code\n",
      stderr: "knots: 2 diagrams not registered; the same knot may be there as another diagram\n",
    }
  })
}

type Crossings = Int where 0 <= it <= 5

fn as_lines(diagrams: [List<model.Step>]) -> Text {
  diagrams.map(steps => model.text_of(steps) + "\n").join("")
}

test "mirror and show match the model" (sizes: List<Crossings>, seed: u16) with scenarios {
  var rng = random.new(seed), listed = List<List<model.Step>>()
  diagrams = sizes.map(crossings => model.random_of_either_kind(crossings, edit rng))
  added = diagrams + diagrams.filter(_ => rng.chance(0.5)).map(steps => model.mirrored(steps))
  for steps in added { listed.push_unique(model.standard(steps)) }
  listed.sort_by(steps => model.order_of(steps))

  images = diagrams.map(steps => {
    image = model.standard(model.mirrored(steps))
    number = if listed.find(image) is some(index) { "{index + 1}" } else { "not registered" }
    remark = if image == model.standard(steps) { "\tsame code" } else { "" }
    "{number}\t{model.text_of(image)}{remark}\n"
  })

  with_tool(() => {
    numbers = run_command("add r", input: as_lines(added)).stdout
    expect run_command("show r", input: numbers)
      == CommandResult { stdout: as_lines(added.map(steps => model.standard(steps))) }
    expect run_command("show --dt r", input: numbers).stdout
      == added.map(steps => model.dt_text_of(model.standard(steps)) + "\n").join("")

    mirrors = run_command("mirror r", input: as_lines(diagrams))
    expect mirrors.stdout == images.join("")
    expect Int(mirrors.exit_code) == Int(images.any(line => line.starts_with("not")))
  })
}

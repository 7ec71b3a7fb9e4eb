// Games whose every word is known.
import server/scenarios
import ../main { lines_starting, output_of, with_tool }

// Each file is one game, so to add a game, add a file. Above a line of three dashes, it says what
// it shows after #, its options after $, and each line that's typed after >. Below is all that the
// game prints, with [help] in place of the help.
const transcripts = embed "transcripts/"

const help = """
  HEADS IN THE DOORWAYS

  Your turtle ant soldiers plug nest holes with their heads. They are named for
  their widths, from 1 to 6, and so are a rival colony's. Each night you both
  send soldiers, in secret, to doors of your own or to empty twigs.
  Whoever saves more brood in five nights wins. If you're new, try --level 1.

  - A door holds only if one head, or a pair, fills its width exactly. Then its
    brood is saved. Any gap lets the raiders in.
  - Fill an empty twig to take it as a nest, and save its brood too. If you both
    fill it, a pair beats a lone head, and between pairs the widest head wins.
    Equal fits are a deadlock, and nobody gets it.
  - A nest wears 1 wider each day, and splits after a night at 9. One that's
    raided is lost, but your three homes are always yours.

    a14 b25  send soldiers 1 and 4 to door A, and soldiers 2 and 5 to door B
    go       play the night; soldiers left waiting stay home (A14 B25 C36)
    hint     draft a strong plan, to play or to change
    clear    call all your soldiers back
    look     show the branch again
    mix      show the plans that the rival drew from last night
    help     show this again
    quit     leave the game
  """

test "each transcript is played word for word" with scenarios {
  name = each(transcripts.map(file => file.0))
  (_, bytes) = transcripts.first_where(file => file.0 == name) else panic("it's in the list")
  text = bytes.utf8_lossy()
  (header, some(expected)) = text.cut_text("\n---\n") else panic("no dashes")
  [options] = lines_starting(header, "$ ") else panic("no options")
  input = lines_starting(header, ">").map(line => "{line[1..].trim_prefix(" ")}\n").join("")
  with_tool(() => {
    expect output_of(input, options[2..]) == expected.replace("[help]", help)
  })
}

const readme: [u8] = embed "../../README.md"

test "the README's example prints what the README shows" with scenarios {
  command = `printf 'f26\ngo\n' | tmp/main --seed 3 | sed -n '/^=== Night 1/,/^The best reply/p'`
  expect readme.contains(command)
  with_tool(() => {
    lines = output_of("f26\ngo\n", "--seed 3").lines()
    first = lines.find_where(line => line.starts_with("=== Night 1")) else panic("no night")
    last = lines.find_where(line => line.starts_with("The best reply")) else panic("no reply")
    expect readme.contains("```text\n{lines[first..last + 1].join("\n")}\n```")
  })
}

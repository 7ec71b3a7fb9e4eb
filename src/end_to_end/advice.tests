// What the game tells the player about strong plans: hints, the rival's mix and the coach.
import server/scenarios
import ../main { answer, lines_starting, night_at_home, night_by_hint, output_of, with_tool }

test "hints can be played, and don't change the rival's plan" with scenarios {
  with_tool(() => {
    expect output_of(night_by_hint.repeat(5)).contains("The last night is over")
    expect lines_starting(output_of("hint\nhint\n{night_at_home}"), "Rival played")
      == lines_starting(output_of(night_at_home), "Rival played")
  })
}

test "asking for another hint can give another plan" with scenarios {
  with_tool(() => {
    drafts = output_of("hint\n".repeat(20)).split_text("Everyone has a doorway.").list()
    expect Set.of(drafts[1..20].map(draft => "{draft}")).size >= 2
  })
}

test "mix shows only a night that's over" with scenarios {
  with_tool(() => {
    expect output_of("mix\n").contains("stays secret until dawn")
    expect lines_starting(output_of("mix\n{night_at_home}go\nmix\n"), "On night")
      == ["On night 1, the rival drew from these plans:"]
  })
}

test "mix shows the latest night, and marks the plan that the rival played" with scenarios {
  with_tool(() => {
    nights = night_at_home.repeat(3)
    played =
      lines_starting(output_of(nights), "Rival played")[2].trim_prefix("Rival played ").cut('.').0
    shown = answer(nights, "mix")
    expect shown.starts_with("On night 3, ") and shown.contains("%  {played}  <- played\n")
  })
}

test "the rival plays the plan that keeps a nest" with scenarios {
  with_tool(() => {
    text = output_of(night_by_hint.repeat(4), "--seed 1071")
    expect lines_starting(text, "Rival played")[3].starts_with("Rival played N25 S16 Y34. ")
  })
}

test "the coach says nothing until a night has been played" with scenarios {
  with_tool(() => {
    text = output_of("go\nhint\nlook\nmix\nhelp\n\nquit\n")
    expect not ["average lead", "best reply", "done better"].any(words => text.contains(words))
  })
}

test "the best reply can be typed as it's written, and then no plan does better" with scenarios {
  args = "--seed 4 --level {each(1..=6)}"
  with_tool(() => {
    poor = output_of("a14 b25 c3\nc6\ngo\n", args)
    (reply, some(figure)) = lines_starting(poor, "The best reply was ")[0]
        .trim_prefix("The best reply was ")
        .cut_text(", at ")
      else panic("no figure")
    expect output_of("{reply}\ngo\n", args)
      .contains("average lead was {figure}\nNo plan would have done better.\n")
  })
}

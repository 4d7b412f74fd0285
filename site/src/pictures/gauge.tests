import ../rules/choice { Choice }

test "no figure is written over another, or off the board" (chosen: Choice, is_turned: Bool) {
  design = chosen.puzzle().design
  rings = if is_turned { piece.turned_over(design) } else { design }
  labels = figures(rings, 320.0 / profile.height(rings), 320.0).map(figure => figure.label)
  expect labels[0] >= 0.0 and labels[labels.size - 1] <= 320.0
  for at in 1..labels.size { expect labels[at] - labels[at - 1] > line_height - 0.01 }
}

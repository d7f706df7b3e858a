import ./samples { Misshape, misshapen, misshapen_plans, tea_lawn, tea_lawn_with }

test "a path can run between just those plots that share a side" {
  (a, b) = (each(Plot.all), each(Plot.all))
  steps = (Int(a) % 3 - Int(b) % 3).abs() + (Int(a) / 3 - Int(b) / 3).abs()
  expect sides.has((a, b)) == (steps == 1 and Int(a) < Int(b))
}

test "signs are numbered in reading order, and keep their wordings and paths when renumbered" {
  var plan = tea_lawn_with([:add_sign(:bottom_middle), :write(:bottom_middle, :passed, "last")])
  plan.apply(:lay_path((:top_middle, :bottom_middle)))
  expect plan.layout().paths == [(0, 1), (1, 2)]

  plan.apply(:add_sign(:bottom_left))
  expect plan.layout().paths == [(0, 1), (1, 3)]
  expect plan.layout().posts.map(it => (it.column, it.row)) == [(0, 0), (2, 0), (0, 2), (2, 2)]

  plan.apply(:remove_sign(:top_left))
  expect plan.layout().paths == [(0, 2)]
  expect plan.signs.map(sign => sign.passed) == ["NO E ON MY NEIGHBOR", "", "last"]
}

test "a removed sign's paths don't come back with a new sign" {
  plan = tea_lawn_with([:add_sign(:top_right), :remove_sign(:top_left), :add_sign(:top_left)])
  expect plan.paths.is_empty() and plan.signs[0].original == ""
}

test "a change that doesn't fit does nothing" {
  change = each<Change>(
    :add_sign(:top_left),
    :remove_sign(:top_left),
    :paint(:top_right, :green),
    :lay_path((:top_left, :top_middle)),
    :lay_path((:top_middle, :top_right)),
  )
  expect tea_lawn_with([change]) == tea_lawn
}

test "whatever is changed, the plan stays laid out" (changes: List<Change>) {
  var plan = blank_plan()
  for change in changes {
    plan.apply(change)
    expect plan.is_laid_out() and 2 <= plan.signs.size <= 6
  }
}

test "a plan that the workshop couldn't have made isn't laid out" {
  expect tea_lawn.is_laid_out() and misshapen_plans().all(plan => not plan.is_laid_out())
  fault = each<Misshape>(:two_on_one_plot, :signs_out_of_order, :path_to_empty_plot)
  expect misshapen(fault).repaired() == tea_lawn
}

test "any plan at all can be repaired" (plan: Plan) {
  repaired = plan.repaired()
  expect repaired.is_laid_out() and repaired.name == plan.name
  expect plan.signs.all(sign => repaired.has_sign(sign.plot))
}

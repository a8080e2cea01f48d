import ./test_helpers/building { draft_stroke }

fn shape_for(tool: Tool, stroke: [Vec2]) -> Shape? {
  tool.piece_for(stroke, :level, Game.opening())?.shape
}

test "a click fills the room that there is, and a drag sets a coil's radius" {
  expect shape_for(:coil, [vec2(-130, 0)]) is some(:coil(_, radius)) and 140 <= radius <= 170
  expect shape_for(:coil, [vec2(300, 0)]) is some(:coil(_, roomy)) and roomy >= 230
  expect shape_for(:coil, [vec2(300, 0), vec2(300, 90)]) == some(Shape.coil(vec2(300, 0), 90))
  expect shape_for(:coil, [vec2(300, 0), vec2(-700, 0)]) == some(Shape.coil(vec2(300, 0), 260))
}

test "any tool that lays track goes into the far tunnel" {
  beside_exit = Game.opening().valley.exit.at + vec2(20, -20)
  expect shape_for(each(Tool.coil, Tool.bridge, Tool.flat), [beside_exit])
    == some(Shape.to_tunnel([]))
  expect shape_for(:look, [beside_exit]) is none
}

test "only the flat tool goes without bridges" {
  tool = each(Tool.coil, Tool.bridge, Tool.flat)
  expect tool.piece_for([vec2(0, 0)], :level, Game.opening())?.bridges == (tool != :flat)
}

test "a drag far beyond the map only runs into the mountains" {
  var game = Game.opening()
  far = [vec2(0, 9000), vec2(0, 19_000), vec2(0, 29_000)]
  draft_stroke(edit game, each(Tool.flat, Tool.coil), far)
  expect game.fit == :hits_rock
}

import shading { vec2 }
import test_tabs { css, wait }
import ../game/line_key { LineKey }
import ../game/line_numbers {
  gannet_head_to_skarvik, highfell_to_elk_ford, norwick_to_ensom, raven_pass_to_havnby,
  seal_point_to_sundby, timberly_to_birkelund,
}
import ../game/map { Place }
import ../map_play { click_map, move_mouse }
import ../page_play { caption, open_game }
import ../picture_play {
  brightness, colors_along, colors_of_cable, colors_of_line, is_from_dam, is_lamplit, is_red, look,
}

with test_tabs

test "the fjord, the snow, the woods, the ferry and the towns are where they should be" {
  set_time_limit(15m)
  tab = open_game()
  look(tab)
  expect 0 < brightness(tab, vec2(8, 64)) * 3 / 2 < brightness(tab, vec2(12, 26))
  expect colors_along(tab, vec2(52, 92), vec2(59, 92)).any(color => color.b < 60)
  expect colors_along(tab, vec2(42.5, 66.5), vec2(46.5, 66.5)).any(color => color.r > 200)
  expect colors_along(tab, vec2(63, 58), vec2(79, 58)).any(is_lamplit)
  expect not colors_along(tab, vec2(36, 52), vec2(52, 58)).any(is_lamplit)
}

test "each station stands in its place, and its pulses leave in its own color" {
  set_time_limit(15m)
  tab = open_game()
  look(tab)
  expect colors_along(tab, vec2(114, 10), vec2(114, 13)).any(color => color.b > 200)
  expect colors_along(tab, vec2(8.5, 26.5), vec2(10.5, 26.5)).any(color => color.b > 130)
  expect colors_along(tab, vec2(13, 82.4), vec2(18, 82.4)).any(color => color.b > 220)
  expect colors_along(tab, vec2(127, 84.2), vec2(132, 84.2)).any(is_lamplit)

  expect colors_of_line(tab, highfell_to_elk_ford).any(is_from_dam)
  expect not colors_of_line(tab, seal_point_to_sundby).any(is_from_dam)
  expect colors_of_line(tab, gannet_head_to_skarvik)
    .any(color => color.g > 230 and color.g > max(color.r, color.b) + 10)
  expect colors_of_line(tab, seal_point_to_sundby)
    .any(color => color.b > 230 and color.r > color.g + 10)
  expect colors_of_line(tab, timberly_to_birkelund)
    .any(color => color.r > 230 and color.g > color.b + 10)
}

test "the helicopter leaves its pad, and hovers over the worn line" {
  set_time_limit(15m)
  tab = open_game()
  look(tab)
  expect colors_along(tab, vec2(110, 64), vec2(103, 58)).any(is_red)
  expect not colors_along(tab, vec2(96, 53.5), vec2(96, 56.5)).any(is_red)

  wait(5s)
  look(tab)
  expect not colors_along(tab, vec2(110, 64), vec2(103, 58)).any(is_red)
  expect colors_along(tab, vec2(96, 53.5), vec2(96, 56.5)).any(is_red)
}

test "a repair is shown on the desk from start to finish" {
  set_time_limit(15m)
  tab = open_game()
  expect tab.texts(css(".job span")) == ["Elk Ford–Birkelund"]
  tab.click(css(".job"))
  tab.click("Switch off")
  wait(7s)
  expect caption(tab) == "The crew are mending Elk Ford–Birkelund. Keep it off until they're done."
  expect tab.is_visible(css("progress"))

  // The lineworker hangs below the helicopter in yellow overalls, and the torch throws sparks.
  look(tab)
  expect colors_along(tab, vec2(95.5, 61), vec2(96.5, 61))
    .any(color => color.r > 200 and color.g > 180)
  expect (
    colors_along(tab, vec2(93, 62), vec2(99, 62))
      + colors_along(tab, vec2(94, 62.5), vec2(98, 62.5))
  ).any(color => color.b > 230)

  wait(7s)
  expect tab.is_visible("Elk Ford–Birkelund is mended, for 500 crowns.")
  expect tab.texts(css("dd"))[..2] == ["1", "1"]
  expect caption(tab) == "Elk Ford–Birkelund is sound, and can be switched back on."
  tab.click("Elk Ford–Birkelund")
  tab.click("Switch on")
  expect caption(tab) == "Every line is sound."
}

test "switching off a town's only line darkens it as forecast, and a bypass lights it again" {
  set_time_limit(15m)
  tab = open_game()
  click_map(tab, vec2(48.9, 21))
  expect caption(tab) == "If you switch off Norwick–Ensom, 2 districts will be dark."
  tab.click("Switch off")
  wait(1s)
  look(tab)
  expect tab.texts(css(".place em")) == ["2 dark"]
  expect not colors_along(tab, vec2(46, 34), vec2(58, 34)).any(is_lamplit)
  expect colors_of_line(tab, norwick_to_ensom).all(color => color.g < 180)

  move_mouse(tab, Place.raven_pass.at())
  tab.pointer_down()
  move_mouse(tab, Place.ensom.at())
  expect caption(tab) == "If you string 28 km from Raven Pass to Ensom, every line will hold."
  tab.pointer_up()
  wait(3s)
  look(tab)
  expect tab.texts(css(".place em")) == []
  expect colors_along(tab, vec2(46, 34), vec2(58, 34)).any(is_lamplit)
  bypass = cable.Cable.of(LineKey.of_bypass(:raven_pass, :ensom))
  expect colors_of_cable(tab, bypass).any(is_from_dam)

  tab.click("Raven Pass–Ensom bypass")
  tab.click("Reel in")
  expect caption(tab) == "There's no supply for 2 districts."
}

test "an overload is forecast, then glows red, and then trips its line" {
  set_time_limit(15m)
  tab = open_game()
  tab.click("Highfell–Elk Ford")
  expect tab.texts("Raven Pass–Havnby") == ["68% → 166%"]

  // The line that would be overloaded has a red halo, and the chosen one has a white halo.
  look(tab)
  expect colors_along(tab, vec2(72, 32), vec2(77, 32)).any(color => color.r > color.b + 30)
  expect colors_along(tab, vec2(102, 29.5), vec2(108, 29.5)).count(color => color.r > 110) >= 6
  tab.click("Switch off")
  wait(2s)
  look(tab)
  expect caption(tab) == "Raven Pass–Havnby is overloaded, and heating up."
  expect colors_of_line(tab, raven_pass_to_havnby).any(is_red)
    and not colors_of_line(tab, norwick_to_ensom).any(is_red)

  wait(4s)
  expect tab.texts("Raven Pass–Havnby") == ["tripped"]
  expect tab.is_visible("Raven Pass–Havnby has tripped.")
}

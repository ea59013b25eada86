import test_tabs
import ../testing/pixels { color_at }
import ../testing/playing { open_game }

with test_tabs

// The moon is at (1205, 170), and its dark side faces up and to the right.
test "no star shows through the moon's dark side" {
  set_time_limit(2m)
  tab = open_game(is_full_size: true)
  expect color_at(tab, at(1190, 175)).g > 200
  for y in 155..175 {
    for x in 1214..1232 { expect color_at(tab, at(F64(x), F64(y))).g < 80 }
  }
}

// The page as a whole: with no GPU, with one that goes away, and under random play. Each other
// subject has its own file in tests/.
import random
import test_tabs { BrowserTab, css, open_tab, wait }
import ./tests/helpers { is_on, open_kitchen, open_page, status }

with test_tabs

// The cook and Same again are left out. One only plays while there's a picture, and the other waits
// for the clock, which does too.
fn settings_after_random_clicks(tab: BrowserTab) -> List<Text> {
  names = tab.texts(css(".menu button, aside button"))
    .filter(it => it != "Auto cook" and it != "Same again")
  var rng = random.new(1), seen = List<Text>()
  for _ in 0..25 {
    name = names[rng.below(names.size)]
    if not tab.is_disabled(name) { tab.click(name) }
    wait(100ms)
    settings = tab.texts(css("[aria-pressed=true], button:disabled"))
    seen.push(settings.filter(it => it != "Same again").join(", "))
  }

  seen
}

test "a browser with no GPU is told what it lacks" {
  tab = open_tab("/")
  wait(100ms)
  expect tab.is_visible("This page needs WebGPU.")
}

test "a cook who's called to a new dish while the GPU is away still arranges it" {
  set_time_limit(8m)
  tab = open_page()
  wait(200ms)
  tab.lose_gpu(missing_for: 1s)
  for button in ["Stew", "Auto cook"] {
    tab.click(button)
    wait(200ms)
  }

  wait(3s)
  expect tab.has_text(css(".caption"), "The careful cook digs a hole")
}

test "any buttons set the controls just the same while the GPU is away" {
  set_time_limit(40m)
  tab = open_kitchen()
  usual = settings_after_random_clicks(tab)
  expect Set.of(usual).size > 10

  tab.reload()
  tab.click("Lasagne")
  wait(500ms)
  tab.lose_gpu(missing_for: 10m)
  for k, settings in settings_after_random_clicks(tab) { expect settings == usual[k] }
}

test "the page goes on through random clicks, keys and reloads" {
  set_time_limit(20m)
  tab = open_kitchen()
  tab.run_random_steps(80)

  // A panic in the game's loop would leave the keys dead.
  tab.press("escape")
  tab.click("Stew")
  tab.press("3")
  expect status(tab, after: 200ms) == "Heating" and is_on(tab, "Stew")
}

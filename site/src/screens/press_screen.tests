import test_tabs { BrowserTab, css, open_tab }
import ../helpers { open_studio }
import ../rules/fixtures { mold, toy }

with test_tabs

// In 300 presses, three working cavities make 900 shells, and a duck takes two.
test "the scarcest part sets the count, and the rest is surplus" {
  tab = open_tab("/")
  expect tab.texts(css(".count")) == ["450"] and tab.is_visible("150 lost to plugged cavities")
  expect tab.texts(css(".supplies strong")) == ["450", "600", "600", "600", "750", "600"]
  expect tab.texts(css(".scarcest .item-label")) == ["Duck shell, yellow"]
  expect tab.texts(css(".equation")) == ["0 in stock + 6,000 made = 4,500 used + 1,500 surplus"]
  expect tab.attribute(css(".supplies li:nth-child(2) .share-used"), "style") == "width: 60%;"
  expect tab.attribute(css(".supplies li:nth-child(2) .share-surplus"), "style") == "width: 20%;"
}

test "the count follows the cavities" {
  tab = open_tab("/")
  tab.click("Plug Beaks and feet cavity 1, Duck beak")
  expect tab.texts(css(".count")) == ["300"] and tab.is_visible("300 lost to plugged cavities")
  tab.click("Repair Beaks and feet cavity 1, Duck beak")
  tab.click("Repair Duck body cavity 3, Duck shell")
  expect tab.texts(css(".count")) == ["600"] and tab.count(css(".headline .badge")) == 0
}

test "the count follows the presses, the colors and the stock" {
  tab = open_tab("/")
  tab.type("Presses in run 1", "101")
  tab.press("enter")
  expect tab.texts(css(".count")) == ["151"]
  tab.click("Count the stock too")
  expect tab.texts(css(".count")) == ["181"]
  tab.type("Slider for run 2", "10")
  expect tab.texts(css(".count")) == ["50"]
  tab.type("Color of run 2", "Blue")
  expect tab.texts(css(".count")) == ["30"]
  tab.reload()
  expect tab.texts(css(".count")) == ["30"]
}

// With 60 shells in stock there are 960. Without the plugs, the 1,245 wings would be the scarcest.
test "counting the stock changes every figure, and not just the count" {
  tab = open_tab("/")
  tab.click("Count the stock too")
  expect tab.texts(css(".count")) == ["480"] and tab.is_visible("142 lost to plugged cavities")
  expect tab.texts(css(".supplies strong")) == ["480", "622", "630", "670", "875", "680"]
  expect tab.texts(css("tbody td")).chunks(6).map(cells => cells[..5].join(" ")) == [
    "Duck shell, yellow 60 900 960 0",
    "Duck wing, yellow 45 1,200 960 285",
    "Duck beak, orange 30 600 480 150",
    "Duck foot, orange 140 1,200 960 380",
    "Drive gear, white 250 1,500 960 790",
    "Winding key, white 80 600 480 200",
  ]
  expect tab.texts(css(".equation")) == ["605 in stock + 6,000 made = 4,800 used + 1,805 surplus"]
}

test "runs aren't recorded if another tab plugs a cavity while the question is open" {
  (one, two) = (open_tab("/"), open_tab("/molds"))
  one.click("Record these runs")
  two.click("Plug Beaks and feet cavity 1, Duck beak")
  one.click("Record")
  expect one.has_text(css(".toasts"), "nothing was saved")
  one.click("Molds")
  expect one.texts(css(".life-words"))[0] == "31,760 of 50,000 presses left"
}

test "presses that aren't a count are ignored" {
  tab = open_tab("/")
  for entry in ["", "-3", "lots", "1000000000"] {
    tab.type("Presses in run 1", entry)
    tab.press("enter")
    expect tab.texts(css(".count")) == ["450"]
  }
}

test "a second run of a mold adds to the first, in the color that the toy wants" {
  tab = open_tab("/")
  tab.click("Add a run")
  tab.click("Duck body")
  expect tab.value("Color of run 4") == "yellow" and tab.texts(css(".count")) == ["600"]
  expect tab.texts(css(".life-words"))[0] == "Uses 1.2% of its life, leaving 31,160 presses"
  tab.click("Remove run 2")
  expect tab.texts(css(".count")) == ["0"]
}

test "the runs can be set up for a number of toys" {
  tab = open_tab("/")
  tab.click("Rocket Racer")
  expect tab.texts(css(".count")) == ["500"]
  tab.type("Toys wanted", "40")
  tab.click("Set up the runs")
  expect tab.texts(css(".count")) == ["40"]
  expect tab.texts(css(".run h2")) == ["Clockwork", "Clockwork", "Racer body", "Running gear"]
  expect [1, 2, 3, 4].map(run => tab.value("Presses in run {run}")) == ["20", "24", "20", "40"]

  tab.click("Waddling Duck")
  expect tab.texts(css(".count")) == ["450"]
  tab.click("Rocket Racer")
  expect tab.texts(css(".count")) == ["40"]
}

test "setting up says when a part can't be made" {
  tab = open_tab("/")
  tab.click("Scurrying Mouse")
  tab.click("Set up the runs")
  expect tab.is_visible("No working cavity makes Mouse tail.") and tab.texts(css(".count")) == ["0"]
}

test "recorded runs go into stock, and wear their molds" {
  tab = open_tab("/")
  tab.click("Record these runs")
  expect tab.is_visible("This records 900 presses on the molds, and adds 6,000 parts to the stock.")
  tab.click("Record")
  tab.click("Toys")
  expect tab.is_visible("The stock builds 480")
  tab.click("Molds")
  expect tab.texts(css(".life-words"))[0] == "31,460 of 50,000 presses left"
}

test "setting up uses the stock only if it's being counted" {
  tab = open_tab("/")
  tab.click("Set up the runs")
  expect tab.value("Presses in run 1") == "400"
  tab.click("Count the stock too")
  tab.click("Set up the runs")
  expect tab.value("Presses in run 1") == "380" and tab.texts(css(".count")) == ["600"]
}

const duck_runs: List<Text> = ["Duck body", "Beaks and feet", "Clockwork"]

fn is_harbor_open(tab: BrowserTab) -> Bool {
  tab.click("Orders")
  is_open = tab.texts(css(".order-card h2")).has("Harbor Toy Shop")
  tab.click("Press")
  is_open
}

test "Undo brings back a removed run, and only then the shipment before it" {
  tab = open_tab("/orders/41")
  tab.click("Mold and ship")
  tab.click("Ship")
  tab.click("Press")
  tab.click("Remove run 1")
  expect not tab.has_text(css("body"), "Changed the runs")

  tab.press("ctrl+z")
  expect tab.texts(css(".run h2")) == duck_runs and not is_harbor_open(tab)
  expect tab.is_visible("Undid: Changed the runs for Waddling Duck.")
  tab.press("ctrl+z")
  expect tab.is_visible("Undid: Shipped Harbor Toy Shop.") and is_harbor_open(tab)
  tab.click("Redo")
  expect tab.is_visible("Redid: Shipped Harbor Toy Shop.") and not is_harbor_open(tab)
  expect tab.texts(css(".run h2")) == duck_runs
}

// Holds the slider of run 1, which goes up to 1,000, and drags it through about these presses.
fn drag_slider(tab: BrowserTab, stops: [Int]) {
  box = tab.bounding_box("Slider for run 1")
  for at, presses in stops {
    tab.point_at("Slider for run 1", box.width * F64(presses) / 1000.0, box.height / 2.0)
    if at == 0 { tab.pointer_down() }
  }
}

test "one drag of a slider is one step, and choosing a toy is none" {
  set_time_limit(120s)
  tab = open_tab("/")
  tab.click("Record these runs")
  tab.click("Record")
  drag_slider(tab, [300, 250, 180, 100])
  tab.pointer_up()
  dragged = tab.value("Presses in run 1").to_int() else panic("the presses aren't a number")
  expect dragged < 110 and tab.texts(css(".count")) == ["{dragged * 3 / 2}"]

  tab.click("Marching Robot")
  tab.click("Waddling Duck")
  tab.press("ctrl+z")
  expect tab.value("Presses in run 1") == "300" and tab.texts(css(".count")) == ["450"]
  expect tab.texts(css(".life-words"))[0] == "Uses 0.6% of its life, leaving 31,160 presses"
  tab.click("Toys")
  expect tab.is_visible("The stock builds 480")
}

test "a message's Undo button goes once the runs are changed" {
  tab = open_tab("/")
  tab.click("Plug Duck body cavity 1, Duck shell")
  expect tab.is_visible("Undo")
  tab.click("Remove run 3")
  expect not tab.is_visible("Undo")
}

test "each drag is a step of its own, and the slider follows Undo while it has the focus" {
  set_time_limit(120s)
  tab = open_tab("/")
  drag_slider(tab, [300, 500, 600])
  tab.pointer_up()
  first = tab.value("Slider for run 1")
  drag_slider(tab, [600, 700, 800])
  tab.pointer_up()
  for presses in [first, "300"] {
    tab.press("ctrl+z")
    expect tab.value("Slider for run 1") == presses and tab.value("Presses in run 1") == presses
  }

  expect tab.is_disabled("Undo last change")
}

test "Ctrl+Z during a drag takes back the drag so far, and the rest is a new step" {
  tab = open_tab("/")
  tab.click("Remove run 3")
  drag_slider(tab, [300, 500])
  tab.press("ctrl+z")
  expect tab.value("Presses in run 1") == "300"
  tab.point_at("Slider for run 1", 20.0, 5.0)
  tab.pointer_up()
  tab.press("ctrl+z")
  expect tab.value("Presses in run 1") == "300" and tab.count(css(".run")) == 2
}

test "setting up the runs as they already are isn't a step" {
  tab = open_tab("/")
  tab.click("Set up the runs")
  tab.click("Set up the runs")
  tab.press("ctrl+z")
  expect tab.value("Presses in run 1") == "300" and tab.is_disabled("Undo last change")
}

test "Undo starts over when another tab changes the runs, but not when it only chooses a toy" {
  (one, two) = (open_tab("/"), open_tab("/"))
  one.click("Remove run 1")
  two.click("Rocket Racer")
  two.click("Count the stock too")
  one.press("ctrl+z")
  expect one.is_visible("Undid: Changed the runs for Waddling Duck.")
  expect one.is_checked("Count the stock too") and one.texts(css(".run h2")).has("Racer body")

  one.click("Plug Racer body cavity 1, Racer body")
  two.click("Remove run 1")
  expect one.is_disabled("Undo last change") and not one.is_visible("Undo")
}

test "a drag that comes back to where it began isn't a step" {
  set_time_limit(120s)
  tab = open_tab("/")
  drag_slider(tab, [500])
  tab.pointer_up()
  began = tab.value("Slider for run 1")
  tab.click("Remove run 3")
  tab.press("ctrl+z")

  drag_slider(tab, [500, 700, 500])
  tab.pointer_up()
  expect tab.value("Slider for run 1") == began and tab.is_enabled("Redo")
  tab.press("ctrl+z")
  expect tab.value("Slider for run 1") == "300" and tab.is_disabled("Undo last change")
}

// The toy starts with 1,000 presses, which is the slider's end.
test "a drag that comes back to a toy's first runs isn't a step" {
  set_time_limit(120s)
  tab = open_studio("/", fixtures.studio([mold(1, "aaa")], [toy(9, "aaaaa")], []))
  drag_slider(tab, [998, 500])
  expect tab.is_enabled("Undo last change")
  tab.point_at("Slider for run 1", tab.bounding_box("Slider for run 1").width - 1.0, 5.0)
  tab.pointer_up()
  expect tab.value("Presses in run 1") == "1000" and tab.is_disabled("Undo last change")
}

test "setting up the runs that are there isn't a step, after one was removed and added again" {
  tab = open_tab("/")
  tab.click("Repair Duck body cavity 3, Duck shell")
  tab.click("Repair Clockwork cavity 5, Drive gear")
  tab.click("Add a run")
  tab.click("Clockwork")
  tab.click("Remove run 3")
  tab.click("Set up the runs")
  tab.press("ctrl+z")
  expect tab.count(css(".run")) == 4
}

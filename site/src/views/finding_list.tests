// Works on an outline at random, and after each step compares all that shows a verdict with a
// model.
import random
import test_tabs { BrowserTab, css }
import ../rules/contour { Verdict }
import ./helpers { call, go_to_joint, open_list, open_with, paste_outline }

with test_tabs

// A box with a kink in its top, and a stroke with a joint on the box's corner. A revision is the
// same two in the other order and direction, which gives the joints their second numbers.
table Joint | x: Int | y: Int | shape: Verdict | number: Int | revised_number: Int {
  start     | 0      | 0      | :corner        | 1           | 4
  kink      | 300    | 9      | :accident      | 2           | 9
  side      | 600    | 100    | :smooth        | 4           | 7
  top       | 600    | 0      | :corner        | 3           | 8
  shared    | 600    | 200    | :corner        | 5           | 6
  bottom    | 0      | 200    | :corner        | 6           | 5
  on_stroke | 600    | 200    | :smooth        | 8           | 2
}

// What Undo takes back.
data Work { calls: List<Verdict?>, is_mended: Bool = false, is_revised: Bool = false }

data Model { work: Work, history: List<Work> = [], is_lenient: Bool = false }

fn Work.path_data(self) -> Text {
  y = @y_of(:kink)
  if @is_revised {
    return "M700 100 L600 200 L500 300 M0 0 V200 H600 V100 V0 L300 {y} Z"
  }

  "M0 0 L300 {y} L600 0 V100 V200 H0 Z M500 300 L600 200 L700 100"
}

fn Work.y_of(self, joint: Joint) -> Int {
  if joint == :kink and @is_mended { 0 } else { joint.y }
}

fn Work.number_of(self, joint: Joint) -> Int {
  if @is_revised { joint.revised_number } else { joint.number }
}

fn Model.verdict(self, joint: Joint) -> Verdict {
  is_passed = joint == :kink and (@work.is_mended or @is_lenient)
  @work.calls[Int(joint)] else (if is_passed { :smooth } else { joint.shape })
}

fn Model.save(edit self, work: Work) {
  if work != @work { @history.push(replace(edit @work, work)) }
}

type Step = call(Joint, Verdict?) | mend | revise | reverse | reload | undo | change_tolerance

fn Model.follow(edit self, step: Step, tab: BrowserTab) {
  var work = copy @work
  match step {
    :call(joint, verdict) => {
      go_to_joint(tab, work.number_of(joint))
      call(tab, verdict?.word else "Auto")
      work.calls[Int(joint)] = verdict
    }
    :mend => {
      go_to_joint(tab, work.number_of(:kink))
      tab.press("m")
      if @verdict(:kink) == :accident and not @is_lenient { work.is_mended = true }
    }
    :revise => {
      work.is_revised = not work.is_revised
      paste_outline(tab, work.path_data())
    }
    :reverse => tab.click("Reverse direction")
    :reload => {
      tab.reload()
      @history.clear()
    }
    :undo => {
      tab.press("control+z")
      if @history.pop() is some(earlier) { @work = earlier }
      return
    }
    :change_tolerance => {
      @is_lenient = not @is_lenient
      open_list(tab, "Tolerances")
      tab.type("Smallest kink", if @is_lenient { "4000" } else { "500" })
    }
  }

  @save(work)
}

fn Model.expect_on(self, tab: BrowserTab) {
  joints = Joint.all.sorted_by(it => @work.number_of(it))
  open_list(tab, "Joints")
  expect tab.texts(css(".joint-table tbody td:nth-child(2)"))
    == joints.map(it => "{@verdict(it).word}")
  expect tab.texts(css(".joint-table tbody td:nth-child(4)")).map(it => it == "You")
    == joints.map(it => @work.calls[Int(it)] is not none)

  accidents = joints.filter(it => @verdict(it) == :accident)
  open_list(tab, "To check")
  expect tab.texts(css(".tally li")).map(it => it.cut(' ').0.to_int() else -1)
    == Verdict.all.map(verdict => Int(joints.count(it => @verdict(it) == verdict)))
  expect tab.texts(css(".finding small"))
    == accidents.map(it => "Joint {@work.number_of(it)}, at {it.x}, {@work.y_of(it)}")
  expect tab.texts(css(".tabs .count")) == ["{accidents.size}"]
  expect tab.count(css(".tick.accident")) == accidents.size

  // The drawing is at its own size, about (350, 150).
  rings = List.filled_by(tab.count(css(".ring")), i => {
    tab.attribute(css(".stage > .ring.accident:nth-of-type({i + 1})"), "transform") else ""
  })

  expect rings.sorted()
    == accidents.map(it => "translate({it.x - 350}.00 {@work.y_of(it) - 150}.00)").sorted()

  // The graph shows one contour at a time.
  is_on_stroke = (tab.attribute("Contour 1", "aria-pressed") == "true") == @work.is_revised
  graphed = joints.filter(it => (it == :on_stroke) == is_on_stroke)
  expect tab.count(css(".post")) == graphed.count(it => accidents.has(it))
  for verdict in Verdict.all {
    expect tab.count(css(".plot .mark.{verdict.name}"))
      == graphed.count(it => @verdict(it) == verdict)
  }
}

test "the table, the tally, To check, the rings and the marks all follow the designer's calls" {
  set_time_limit(120s)
  var dice = random.new(u64(each(0..4)))
  var steps: List<Step> = [
    :mend, :mend, :revise, :revise, :reverse, :reverse, :reload, :undo, :undo,
  ]
  steps.extend([Step.change_tolerance, Step.call(:kink, :accident), Step.call(:shared, :accident)])
  for _ in 0..5 {
    steps.push(:call(Joint.all[dice.below(7)], Verdict.all.get(dice.below(4))))
  }

  dice.shuffle(edit steps)
  var model = Model { work: Work { calls: List.filled(7, none) } }
  tab = open_with(model.work.path_data())
  tab.resize(1440, 1400)
  for step in steps {
    model.follow(step, tab)
    model.expect_on(tab)
  }
}

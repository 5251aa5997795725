// Checks a questionnaire for answers that are shown but may never have been given.
import forkmap { ForkMap }

type Kind = number | text | mixed

type Step =
  | ask(Text, Kind)
  | show(Text)
  | stop
  | leave  // Leaves the innermost repeat, or else the questionnaire.
  | choose(Text, List<Step>, List<Step>)
  | repeat(Text, List<Step>)

type Answers = ForkMap<Text, Kind, Text>

fn common_kind(_name: Text, a: Kind, b: Kind) -> Kind {
  if a == b { a } else { :mixed }
}

// Returns a line for each answer that the steps show. `loop_depth` is the depth of the fork around
// the innermost repeat, if there is one.
fn check(steps: [Step], edit answers: Answers, loop_depth: Size? = none) -> List<Text> {
  var report = List<Text>()
  for step in steps {
    match step {
      :ask(name, kind) => answers.set(name, kind)
      :show(name) => if not answers.is_dead { report.push(describe(answers, name)) }
      :stop => answers.mark_dead()
      :leave => match loop_depth {
        some(depth) => answers.jump_to_join(depth, "left early")
        none => answers.mark_dead()
      }
      :choose(condition, if_so, if_not) => {
        answers.fork(condition)
        report += check(if_so, edit answers, loop_depth)
        answers.next_branch("not {condition}")
        report += check(if_not, edit answers, loop_depth)
        answers.join(common_kind)
      }
      :repeat(item, body) => report += check_loop(item, body, edit answers)
    }
  }

  report
}

// Only the last pass is reported, since the earlier ones hadn't seen all that the body can do. It
// comes after one that changed no status or value, which may still have added to the blame.
fn check_loop(item: Str, body: [Step], edit answers: Answers) -> List<Text> {
  answers.fork("every {item} listed")
  loop_depth = answers.depth()
  var has_settled = false
  loop {
    answers.fork("each {item}")
    report = check(body, edit answers, loop_depth)
    has_changed = answers.join_pass("no {item}", common_kind)
    if has_settled {
      answers.join(common_kind)
      return report
    }

    has_settled = not has_changed
  }
}

fn describe(answers: Answers, name: Text) -> Text {
  blame = answers.blame(name)
  match answers.get(name) {
    :definitely_set(:mixed) => "{name}: its kind differs between {blame.set_by.join(" and ")}"
    :definitely_set(kind) => "{name}: always answered, as {kind.name}"
    :possibly_set(_) => "{name}: may be missing (if {blame.missing_in.join(", or ")})"
    :unset => "{name}: never answered"
  }
}

const questionnaire: List<Step> = [
  :choose("consenting", [:ask("name", :text)], [:stop]),
  :choose(
    "adult",
    [:ask("id", :number), :choose("employed", [:ask("income", :number)], [])],
    [:ask("id", :text), :ask("income", :number)],
  ),
  :repeat("pet", [:ask("species", :text)]),
  :show("name"),
  :show("id"),
  :show("income"),
  :show("species"),
  :show("phone"),
]

fn main() {
  var answers = Answers.new()
  for line in check(questionnaire, edit answers) { Console.print(line) }
}

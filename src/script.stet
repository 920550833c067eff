// Reads a scenario that was written by hand. README.md describes the format.
import time
import ./protocol/records { NodeId, Stamp, blank }
import ./simulation/scenario { Action, NodeCount, Scenario, Step, max_nodes }

const latest_end = 168h
const decimal_digits = ascii_set("0123456789")

pub table Problem | message: LogLine {
  no_node_count   | "expected `nodes N` first, where N is at least 1"
  bad_step        | "expected a time, a node and an action"
  bad_time        | "expected a time that isn't negative, such as 15ms"
  bad_node        | "expected one of the nodes, which are numbered from n0"
  bad_peer        | "a node can't be cut off from itself"
  bad_version     | "expected a version, such as v0 or v2.n1"
  bad_name        | "a sample or a location has a character that can't be printed"
  bad_action      | "expected read, write, update, crash, stall, freeze, isolate, cut or join, with its operands"
  bad_limit       | "expected a time above zero after `within`, such as 30ms"
  limited_write   | "a plain write takes no `within`"
  bad_join        | "a node that joins must have the next unused number"
  not_joined      | "this names a node that hasn't joined by then"
  too_many_nodes  | "a run may have at most 1,000 nodes, counting newcomers"
  too_late        | "a step must begin and end within 168h"
}

pub data BadLine { number: Int, problem: Problem }

// When a step runs and whom it names, which is read before the rest of its line.
data Heading { at: Duration, node: NodeId, peer: NodeId? }

data Line { number: Int, heading: Heading, step: Step }

fn Heading.names_unknown_node(self, node_count: Int) -> Bool {
  @node >= node_count or (@peer is some(peer) and peer >= node_count)
}

pub fn parse(text: Str) -> Scenario {
  // No script gets past the limits, whatever its lines and their order.
  claim if succeeds {
    result.node_count + result.steps.count(step => step.action == :join) <= 1000
  }

  claim if succeeds {
    every step in result.steps { step.at <= 168h and step.ends_at() <= 168h }
  }

  has_join = text.lines().any(line => words_before_comment(line) is [_, _, "join"])
  var node_count: NodeCount? = none, lines = List<Line>()
  for index, line in text.lines() {
    words = words_before_comment(line)
    if words.is_empty() { continue }
    {
      match node_count {
        none => node_count = parse_node_count(words)
        some(count) => {
          // If nobody joins, an unknown node is wrong at any time, so it's reported in line order.
          heading = parse_heading(words)
          if not has_join and heading.names_unknown_node(count) { fail Problem.bad_node }
          lines.push(Line { number: index + 1, heading, step: parse_step(heading, words[2..]) })
        }
      }
    } catch problem {
      fail BadLine { number: index + 1, problem }
    }
  }

  count = node_count else fail BadLine { number: 1, problem: :no_node_count }
  check_newcomers(lines, count)
  Scenario { node_count: count, steps: lines.map(line => line.step) }
}

// Goes through the steps in the order that they run.
fn check_newcomers(lines: [Line], original_count: NodeCount) {
  claim if succeeds {
    original_count + lines.count(line => line.step.action == :join) <= max_nodes
  }

  var node_count: Int = original_count
  for line in lines.sorted_by(line => line.step.at) {
    invariant node_count <= max_nodes

    if line.step.action == :join {
      if node_count == max_nodes {
        fail BadLine { number: line.number, problem: :too_many_nodes }
      }

      if line.step.node != node_count { fail BadLine { number: line.number, problem: :bad_join } }
      node_count += 1
    } else if line.heading.names_unknown_node(node_count) {
      fail BadLine { number: line.number, problem: :not_joined }
    }
  }
}

// A # inside a word, as in shelf#2, doesn't start a comment.
fn words_before_comment(line: Str) -> List<Str> {
  var words = line.words().list()
  if words.find_where(word => word.starts_with("#")) is some(comment) { words.truncate(comment) }
  words
}

fn parse_node_count(words: [Str]) -> NodeCount {
  ["nodes", digits] = words else fail Problem.no_node_count
  count = digits.parse_size_clamped() else fail Problem.no_node_count
  if count > max_nodes { fail Problem.too_many_nodes }
  NodeCount.of(count) else fail Problem.no_node_count
}

fn parse_heading(words: [Str]) -> Heading {
  [at, node, _, ..] = words else fail Problem.bad_step
  Heading {
    at: parse_time(at),
    node: parse_node(node),
    peer: if words[2..] is ["cut", peer, _] { parse_node(peer) } else { none },
  }
}

fn parse_step(heading: Heading, action_words: [Str]) -> Step {
  (action, time_limit) = parse_action(action_words)
  if heading.peer == heading.node { fail Problem.bad_peer }
  step = Step { at: heading.at, node: heading.node, action, time_limit }
  if step.ends_at() > latest_end { fail Problem.too_late }
  step
}

// Returns the action and its time limit. A wrong limit is reported before a wrong operand.
fn parse_action(words: [Str]) -> (Action, Duration?) {
  match words {
    ["read", sample, ..] => {
      time_limit = parse_time_limit(words[2..])
      (:ask(name(sample), :read), time_limit)
    }
    ["update", sample, location, "if", version, ..] => {
      time_limit = parse_time_limit(words[5..])
      expected = parse_stamp(version) else fail Problem.bad_version
      (:ask(name(sample), :update(name(location), expected)), time_limit)
    }
    ["update", sample, location, ..] => {
      time_limit = parse_time_limit(words[3..])
      (:update_newest(name(sample), name(location)), time_limit)
    }
    else => (parse_unlimited_action(words), none)
  }
}

// Reads what follows the operands of a read or an update.
fn parse_time_limit(words: [Str]) -> Duration? {
  if words.is_empty() { return none }
  ["within", word] = words else fail Problem.bad_action
  if time.parse_duration(word) is some(limit) and limit > 0s { return limit }
  fail Problem.bad_limit
}

fn parse_unlimited_action(words: [Str]) -> Action {
  match words {
    ["write", sample, location] => :ask(name(sample), :write(name(location)))
    ["write", _, _, "within", _] => fail Problem.limited_write
    ["join"] => :join
    ["crash"] => :suffer(:crash)
    ["stall", length] => :suffer(:stall(parse_time(length)))
    ["freeze", length] => :suffer(:freeze(parse_time(length)))
    ["isolate", length] => :suffer(:isolate(parse_time(length)))
    ["cut", peer, length] => :suffer(:cut(parse_node(peer), parse_time(length)))
    else => fail Problem.bad_action
  }
}

fn name(word: Str) -> Text {
  if word.chars.any(char => char.is_unsafe_to_print()) { fail Problem.bad_name }
  word
}

fn parse_time(word: Str) -> Duration {
  if time.parse_duration(word) is some(length) and length >= 0s { return length }

  // Too many digits for a Duration make a time that's over the limit, and not one that's malformed.
  unit = word[word.skip(0, decimal_digits)..]
  if unit != word and time.parse_duration("1{unit}") is not none { fail Problem.too_late }
  fail Problem.bad_time
}

fn parse_node(word: Str) -> NodeId { number_after("n", word) else fail Problem.bad_node }

fn parse_stamp(word: Str) -> Stamp? {
  if word == "v0" { return blank.stamp }
  (counter, author) = word.cut('.')
  Stamp { counter: try number_after("v", counter), author: try number_after("n", try author) }
}

fn number_after(prefix: Str, word: Str) -> Size? {
  digits = try word.strip_prefix(prefix)
  Size.of(try digits.parse_digits(10))
}

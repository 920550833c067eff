// Reads a scenario that was written by hand. README.md describes the format.
import time
import ./protocol/records { NodeId, Stamp, blank }
import ./simulation/scenario { Action, NodeCount, Scenario, Step }

pub table Problem | message: LogLine {
  no_node_count   | "expected `nodes N` first, where N is at least 1"
  bad_step        | "expected a time, a node and an action"
  bad_time        | "expected a time that isn't negative, such as 15ms"
  bad_node        | "expected one of the nodes, which are numbered from n0"
  bad_peer        | "a node can't be cut off from itself"
  bad_version     | "expected a version, such as v0 or v2.n1"
  bad_name        | "a sample or a location has a character that can't be printed"
  bad_action      | "expected read, write, update, crash, stall, freeze, isolate or cut, with its operands"
}

pub data BadLine { number: Int, problem: Problem }

pub fn parse(text: Str) -> Scenario {
  var node_count: NodeCount? = none, steps = List<Step>()
  for index, line in text.lines() {
    words = words_before_comment(line)
    if words.is_empty() { continue }
    {
      match node_count {
        none => node_count = parse_node_count(words) else fail Problem.no_node_count
        some(count) => steps.push(parse_step(words, count))
      }
    } catch problem {
      fail BadLine { number: index + 1, problem }
    }
  }

  count = node_count else fail BadLine { number: 1, problem: :no_node_count }
  Scenario { node_count: count, steps }
}

// A # inside a word, as in shelf#2, doesn't start a comment.
fn words_before_comment(line: Str) -> List<Str> {
  var words = line.words().list()
  if words.find_where(word => word.starts_with("#")) is some(comment) { words.truncate(comment) }
  words
}

fn parse_node_count(words: [Str]) -> NodeCount? {
  ["nodes", digits] = words else return none
  NodeCount.of(try digits.parse_digits(10))
}

fn parse_step(words: [Str], node_count: NodeCount) -> Step {
  [at_word, node_word, _, ..] = words else fail Problem.bad_step
  at = parse_time(at_word)
  node = parse_node(node_word, node_count)
  action = parse_action(words[2..], node_count)
  if action is :suffer(:cut(peer, _)) and peer == node { fail Problem.bad_peer }
  Step { at, node, action }
}

fn parse_action(words: [Str], node_count: NodeCount) -> Action {
  match words {
    ["read", sample] => :ask(name(sample), :read)
    ["write", sample, location] => :ask(name(sample), :write(name(location)))
    ["update", sample, location] => :update_newest(name(sample), name(location))
    ["update", sample, location, "if", version] => {
      expected = parse_stamp(version) else fail Problem.bad_version
      :ask(name(sample), :update(name(location), expected))
    }
    ["crash"] => :suffer(:crash)
    ["stall", length] => :suffer(:stall(parse_time(length)))
    ["freeze", length] => :suffer(:freeze(parse_time(length)))
    ["isolate", length] => :suffer(:isolate(parse_time(length)))
    ["cut", peer, length] => :suffer(:cut(parse_node(peer, node_count), parse_time(length)))
    else => fail Problem.bad_action
  }
}

fn name(word: Str) -> Text {
  if word.chars.any(char => char.is_unsafe_to_print()) { fail Problem.bad_name }
  word
}

fn parse_time(word: Str) -> Duration {
  if time.parse_duration(word) is some(length) and length >= 0s { return length }
  fail Problem.bad_time
}

fn parse_node(word: Str, node_count: NodeCount) -> NodeId {
  if number_after("n", word) is some(node) and node < node_count { return node }
  fail Problem.bad_node
}

fn parse_stamp(word: Str) -> Stamp? {
  if word == "v0" { return blank.stamp }
  (counter, author) = word.cut('.')
  Stamp { counter: try number_after("v", counter), author: try number_after("n", try author) }
}

fn number_after(prefix: Str, word: Str) -> Size? {
  digits = try word.strip_prefix(prefix)
  Size.of(try digits.parse_digits(10))
}

// A slow, plain version of the puzzle, written from the spec. It works on words, and shares no code
// with the server.

pub const everyone: List<Text> = ["carrot", "crouton", "dumpling", "leek", "noodle", "pea"]

pub data Rule { victim: Text, neighbor: Text, protector: Text? }

pub fn Rule.is_broken_by(self, left: [Text]) -> Bool {
  if @protector is some(protector) and left.has(protector) { return false }
  left.has(@victim) and left.has(@neighbor)
}

pub data Scene { near: List<Text> = everyone, far: List<Text> = [], is_spoon_near: Bool = true }

pub fn Scene.left_by(self, load: [Text]) -> List<Text> {
  (if @is_spoon_near { @near } else { @far }).filter(each => not load.has(each))
}

pub fn Scene.after(self, load: [Text]) -> Scene {
  near = if @is_spoon_near { @left_by(load) } else { (@near + load).sorted() }
  Scene {
    near,
    far: everyone.filter(each => not near.has(each)),
    is_spoon_near: not @is_spoon_near,
  }
}

pub fn Scene.loads(self) -> List<List<Text>> {
  here = @left_by([])
  var loads: List<List<Text>> = [[]]
  for at, first in here {
    loads.push([first])
    for second in here[..at] { loads.push([first, second]) }
  }

  loads
}

// A shortest crossing that keeps `rules`, and breaks `to_break` at least once if that's given. It
// stops when everybody is across, as a game does.
pub fn solve(rules: [Rule], to_break: Rule? = none) -> List<List<Text>>? {
  var queue = Deque<(Scene, Bool, List<List<Text>>)>(), seen = Set<(Scene, Bool)>()
  queue.push_back((Scene {}, to_break is none, []))
  while queue.pop_front() is some((scene, has_broken, loads)) {
    if scene.near.is_empty() {
      if has_broken { return loads }
      continue
    }

    for load in scene.loads() {
      left = scene.left_by(load)
      if rules.any(rule => rule.is_broken_by(left)) { continue }
      is_broken = has_broken or (to_break is some(rule) and rule.is_broken_by(left))
      if seen.add((scene.after(load), is_broken)) {
        queue.push_back((scene.after(load), is_broken, loads + [load]))
      }
    }
  }

  none
}

// Reads the conditions in what a player was sent, each just once.
pub fn rules_in(text: Str) -> List<Rule> {
  var rules = List<Rule>()
  for line in text.lines() {
    if not line.contains(" beside the ") { continue }
    named = line.trim_suffix(".").words().list().filter(word => everyone.has(word))
    rules.push_unique(Rule {
      victim: named[0],
      neighbor: named[1],
      protector: named.get(2).map(word => "{word}"),
    })
  }

  rules
}

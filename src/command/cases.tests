// The scenes in test/scenes/, and the whole reports in test/reports/ that most of them give.
import json

const scenes = embed "../../test/scenes/"
const reports = embed "../../test/reports/"

pub const nice: Str = `{"latitude": 43.7, "longitude": 7.3, "utc_offset": 2, "date": "2027-06-21"}`

// A scene as the designer writes it, which needn't be one that the program accepts.
pub type SceneFile { tree: json.Tree }

pub fn SceneFile.new(name: Str) -> SceneFile {
  SceneFile { tree: parse(text_of(scenes, "{name}.json")) }
}

// Returns the scene with this JSON in a field, such as "sun.width" or "ripples.0.height".
pub fn SceneFile.set(self, field: Str, value: Str) -> SceneFile {
  var tree = @tree
  if not tree.put_at(field.split('.').list(), parse(value)) { panic("no such field") }
  SceneFile { tree }
}

pub fn SceneFile.without(self, field: Str) -> SceneFile {
  var tree = @tree
  _ = tree.remove_at(field.split('.').list()) else panic("no such field")
  SceneFile { tree }
}

// Returns the JSON that's in a field.
pub fn SceneFile.get(self, field: Str) -> Text {
  var tree = copy @tree
  (tree.remove_at(field.split('.').list()) else panic("no such field")).json()
}

pub fn SceneFile.json(self) -> Text { @tree.json() }

pub fn report(name: Str) -> Text { text_of(reports, "{name}.txt") }

fn parse(source: Str) -> json.Tree { json.Tree.read_json(source) else panic("it isn't JSON") }

fn text_of(folder: [(Str, [u8])], name: Str) -> Text {
  (_, contents) = folder.first_where(file => file.0 == name) else panic("no such file")
  contents.utf8() else panic("it isn't text")
}

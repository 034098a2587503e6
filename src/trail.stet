// A path that shares its folders with the paths around it. Making or keeping one costs only its
// last name, however deep it is, so spell it out only when it's going to be shown.
pub type Trail {
  folder: Frozen<Trail>?,
  pub readonly name: Text,  // for the top folder, the whole path as the user gave it
  depth: Size,
}
  claim if @folder is some(folder) { folder.depth < @depth }

pub fn Trail.top(path: Str) -> Trail { Trail { folder: none, name: path, depth: 0 } }

pub fn Trail.inside(folder: Frozen<Trail>, take name: Text) -> Trail {
  Trail { folder, name, depth: folder.depth + 1 }
}

pub fn Trail.text(self) -> Text {
  claim terminates
  claim never panics

  var names: List<Text> = [@name], above = @folder
  while above is some(folder) {
    decreases if above is some(next) { next.depth + 1 } else { 0 }

    names.push(if folder.name.ends_with("/") { folder.name } else { "{folder.name}/" })
    above = folder.folder
  }

  names.reverse()
  names.join("")
}

// Says, for the claims, what it means for a venue's name to be repeated.

pub spec fn has_no_repeats(names: [Text]) -> Bool {
  every later in 0..names.size {
    every earlier in 0..later { names[earlier] != names[later] }
  }
}

pub spec fn is_repeated(name: Str, names: [Text]) -> Bool {
  any later in 0..names.size {
    names[later] == name and any earlier in 0..later { names[earlier] == name }
  }
}

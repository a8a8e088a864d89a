import ./incidents { cited_dumps }

// Each crash's id is its path.
fn directory(paths: [Str]) -> Directory { Directory(paths.map(path => Alias { id: path, path })) }

test "a citation means the dumps whose paths end most like it" {
  dumps = directory(["a/core", "b/core", "core.1", "core.12"])
  expect dumps.ids_closest_to(each("a/core", "/var/crash/a/core", "./a/core", "a/core.stack"))
    == ["a/core"]
  expect dumps.ids_closest_to(each("core", "/elsewhere/core")) == ["a/core", "b/core"]
  expect dumps.ids_closest_to("core.1") == ["core.1"]
  expect dumps.ids_closest_to(each("ore", "a", "")) == []
}

test "a path that could start at the top folder or below it means both" {
  expect directory(["core", "crash/core"]).ids_closest_to("/var/crash/core")
    == ["core", "crash/core"]
}

test "a cell may cite several dumps" {
  dumps = directory(["a", "b", "my core"])
  expect dumps.read("a; b,c").names == ["a", "b", "c"]
  expect dumps.read("u v\tw\rx\ny,z;a").names == ["u", "v", "w", "x", "y", "z", "a"]
  expect dumps.read("my core").names == ["my core"]
  expect dumps.read("/crash/my core").names == ["/crash/my core"]
  expect dumps.read("/crash/a /crash/b").names == ["/crash/a", "/crash/b"]
}

test "a list may have paths with spaces in them" {
  dumps = directory(["a", "my core", "web 1/other core"])
  separator = each(";", "; ", " , ", "\r\n", "\r", "\n", "\t")
  names = dumps.read(["my core", "/crash/web 1/other core", "a"].join(separator)).names
  expect names.flat_map(name => dumps.ids_closest_to(name)).sorted()
    == ["a", "my core", "web 1/other core"]
}

type Part = a | b

test "a dump's own path always cites it" (paths: List<List<Part>>, prefix: List<Part>) {
  texts = paths.filter(path => not path.is_empty()).map(path => path.map(p => p.name).join("/"))
  dumps = directory(texts.map(text => text[..]))
  above = prefix.map(part => "/{part.name}").join("")
  for path in texts {
    expect dumps.ids_closest_to(path).has(path) and dumps.ids_closest_to("{above}/{path}").has(path)
  }
}

test "a cell that has just a dump's path cites it, whatever the path is" (middle: Text) {
  path = "{each("", " ", "\t", "a/ ")}x{middle.replace("/", "")}{each("", " ", "\t")}"
  dumps = directory([path, path.trim(), "x"])
  cell = each(path, "{crashes.file_name(path)}", "/crash/{path}").replace(`"`, `""`)
  names = cited_dumps("1,open,\"{cell}\"\n").flat_map(cited => dumps.read(cited).names)
  expect names.any(name => dumps.ids_closest_to(name).has(path))
}

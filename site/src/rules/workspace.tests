test "any workspace reads back as it was written" (workspace: Workspace) {
  text = json.pretty(json.encode(workspace))
  expect json.decode<Workspace>(text) == workspace and Workspace.from_file(text) == workspace
}

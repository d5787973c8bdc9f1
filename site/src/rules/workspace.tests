test "any workspace reads back as it was written" (workspace: Workspace) {
  expect json.decode<Workspace>(json.pretty(json.encode(workspace))) == workspace
}

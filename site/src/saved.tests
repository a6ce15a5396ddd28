import ./samples { scattered }

test "templates that lie anywhere, at any turn, come back from the saved text" (
  design: Design,
  batch: Batch,
  seed: u64,
) {
  played = scattered(design, seed)
  var saved = Saved {}
  saved.keep(Job { design, batch, placements: played.placements })
  loaded = json.decode<Saved>(json.encode(saved))
  expect loaded.design == design and loaded.job(design).batch == batch
  expect loaded.job(design).layout() == played
}

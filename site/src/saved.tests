import ./samples { scattered }

test "templates that lie anywhere, at any turn, come back from the saved text with their scheme" (
  design: Design,
  batch: Batch,
  seed: u64,
  scheme: Scheme,
) {
  var played = scattered(design, seed)
  played.set_scheme(scheme)
  var saved = Saved {}
  saved.keep(Job { design, batch, placements: played.placements, scheme })
  loaded = json.decode<Saved>(json.encode(saved))
  expect loaded.design == design and loaded.job(design).batch == batch
  expect loaded.job(design).layout() == played
}

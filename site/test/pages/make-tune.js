// This finishes the first puzzle by hints, and reports the tunes that have been collected.
report(async () => {
  const hint = await until(() => labeled("Hint"));
  while (!hint.disabled) {
    hint.click();
    await sleep(20);
  }

  // Chromium doesn't write localStorage to disk for at least five seconds.
  await sleep(3000);
  return collectedTunes();
});

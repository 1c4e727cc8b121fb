// This reports the tunes that have been collected, which may take a moment to come back.
report(async () => {
  await until(() => labeled("Hint"));
  await Promise.race([until(() => collectedTunes().length), sleep(20000)]);
  return collectedTunes();
});

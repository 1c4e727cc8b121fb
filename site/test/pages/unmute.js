// This clicks Mute, presses P, and presses M a little later. For each such pause, it reports how
// long the bass notes of the next 10 s had to wait for their turn, once they were scheduled.

report(async () => {
  const mute = await until(() => document.querySelector("[aria-label=Mute]"));
  const press = key => mute.dispatchEvent(new KeyboardEvent("keydown", { key, bubbles: true }));
  const heard = {};
  for (const ms of [150, 300, 1000]) {
    const earlier = bassTones().length;
    mute.click();
    press("p");
    await sleep(ms);
    press("m");
    await until(() => bassTones().length >= earlier + 23);
    press("p");
    heard[ms] = bassTones().slice(earlier).map(tone => tone.delay);
  }

  return heard;
});

// This presses Play, and keeps the page busy as beats fall due. It reports how long each bass
// note had to wait for its turn, once it was scheduled.
const beatMs = 60000 / 126;

async function beats(count) {
  const wanted = bassTones().length + count;
  await until(() => bassTones().length >= wanted);
}

// The stall begins after the tick that's halfway through this beat, which makes no sound.
async function delayNextBeat(ms) {
  const end = performance.now() + beatMs + ms;
  await sleep(beatMs * 0.6);
  while (performance.now() < end);
}

report(async () => {
  (await until(() => document.querySelector("button.play"))).click();
  await beats(2);

  // These are on each side of the head room, of half a tick, of a tick and of a beat.
  for (const ms of [40, 100, 160, 300, 430, 520, 1200]) {
    await delayNextBeat(ms);
    await beats(3);
  }

  return bassTones().map(tone => tone.delay);
});

// This clicks Mute, presses P, and presses M a little later. For each such pause, it reports how
// long the bass notes of the next 10 s had to wait for their turn, once they were scheduled.
let delays = [];

// Only the bass has a sawtooth wave, until the tune is finished.
const start = OscillatorNode.prototype.start;
OscillatorNode.prototype.start = function (when) {
  if (this.type === "sawtooth") delays.push(when - context.lastRead);
  start.call(this, when);
};

report(async () => {
  const mute = await until(() => document.querySelector("[aria-label=Mute]"));
  const press = key => mute.dispatchEvent(new KeyboardEvent("keydown", { key, bubbles: true }));
  const heard = {};
  for (const ms of [150, 300, 1000]) {
    delays = heard[ms] = [];
    mute.click();
    press("p");
    await sleep(ms);
    press("m");
    await until(() => delays.length >= 23);
    press("p");
  }

  return heard;
});

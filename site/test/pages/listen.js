// live-sound.py puts this ahead of the page's own script. It presses Play, and reports what came out.
//
// The page gets an audio context that has a real clock, but renders afterward. So a busy machine
// can make a note late, but can't lose one.
const rate = 22050, notesWanted = 8, leadStarts = [];
let context;

window.AudioContext = class extends OfflineAudioContext {
  constructor() {
    super(1, 60 * rate, rate);
    this.opened = performance.now();
    context = this;
  }
  get currentTime() { return (performance.now() - this.opened) / 1000; }
  get state() { return "running"; }
};

// Only the lead has a square wave.
const start = OscillatorNode.prototype.start;
OscillatorNode.prototype.start = function (when) {
  if (this.type === "square") leadStarts.push(when);
  start.call(this, when);
};

async function until(find) {
  while (!find()) await new Promise(resolve => setTimeout(resolve, 20));
  return find();
}

// How strongly a MIDI note sounds in a stretch of samples.
function strength(samples, note) {
  const turn = 2 * Math.PI * 440 * 2 ** ((note - 69) / 12) / rate;
  let across = 0, up = 0;
  samples.forEach((sample, i) => {
    across += sample * Math.cos(turn * i);
    up += sample * Math.sin(turn * i);
  });
  return Math.hypot(across, up) / samples.length;
}

function loudest(samples, low, high) {
  const notes = Array.from({ length: high - low + 1 }, (_, i) => low + i);
  return notes.reduce((a, b) => (strength(samples, b) > strength(samples, a) ? b : a));
}

async function listen() {
  const button = await until(() => document.querySelector("button.play"));
  button.click();
  await until(() => leadStarts.length >= notesWanted);
  const samples = (await context.startRendering()).getChannelData(0);
  return leadStarts.slice(0, notesWanted).map(time => {
    const stretch = samples.subarray((time + 0.03) * rate, (time + 0.23) * rate);
    const peak = Math.max(...stretch.map(Math.abs));
    return { time, peak, lead: loudest(stretch, 62, 84), bass: loudest(stretch, 33, 52) };
  });
}

listen()
  .catch(error => ({ error: String(error) }))
  .then(heard => fetch("/heard", { method: "POST", body: JSON.stringify(heard) }));

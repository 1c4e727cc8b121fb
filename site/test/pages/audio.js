// The page gets an audio context that has a real clock, but renders afterward. So a busy machine
// can make a note late, but can't lose one. `lastRead` is the time that the page last saw.
const rate = 22050;
let context;

window.AudioContext = class extends OfflineAudioContext {
  constructor() {
    super(1, 60 * rate, rate);
    this.opened = performance.now();
    context = this;
  }
  get currentTime() { return this.lastRead = (performance.now() - this.opened) / 1000; }
  get state() { return "running"; }
};

// Each tone that the page has scheduled: when it starts, and how long it had to wait for its turn.
const tones = [];

const start = OscillatorNode.prototype.start;
OscillatorNode.prototype.start = function (when) {
  tones.push({ wave: this.type, time: when, delay: when - context.lastRead });
  start.call(this, when);
};

// Only the lead has a square wave. Only the bass has a sawtooth, until the tune is finished.
const leadTones = () => tones.filter(tone => tone.wave === "square");
const bassTones = () => tones.filter(tone => tone.wave === "sawtooth");

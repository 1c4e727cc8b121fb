// The page gets an audio context that has a real clock, but renders afterward. So a busy machine
// can make a note late, but can't lose one. `lastRead` is the time that the page last saw.
const rate = 22050;
let context;

window.AudioContext = class extends OfflineAudioContext {
  constructor() {
    super(1, 60 * rate, rate);
    this.opened = performance.now();
    context = this;
  }
  get currentTime() { return this.lastRead = (performance.now() - this.opened) / 1000; }
  get state() { return "running"; }
};

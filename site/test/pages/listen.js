// This presses Play, and reports what came out.
const notesWanted = 8;

// How strongly a MIDI note sounds in a stretch of samples.
function strength(samples, note) {
  const turn = 2 * Math.PI * 440 * 2 ** ((note - 69) / 12) / rate;
  let across = 0, up = 0;
  samples.forEach((sample, i) => {
    across += sample * Math.cos(turn * i);
    up += sample * Math.sin(turn * i);
  });
  return Math.hypot(across, up) / samples.length;
}

function loudest(samples, low, high) {
  const notes = Array.from({ length: high - low + 1 }, (_, i) => low + i);
  return notes.reduce((a, b) => (strength(samples, b) > strength(samples, a) ? b : a));
}

async function listen() {
  const button = await until(() => document.querySelector("button.play"));
  button.click();
  await until(() => leadTones().length >= notesWanted);
  const samples = (await context.startRendering()).getChannelData(0);
  return leadTones().slice(0, notesWanted).map(({ time }) => {
    const stretch = samples.subarray((time + 0.03) * rate, (time + 0.23) * rate);
    const peak = Math.max(...stretch.map(Math.abs));
    return { time, peak, lead: loudest(stretch, 62, 84), bass: loudest(stretch, 33, 52) };
  });
}

report(listen);

// This presses Upside down on a first visit, and steps through the transitions that follow. It
// reports the pitches at which the amber tile's notes are drawn in each frame.
function pitches(tile) {
  const sky = document.querySelector("#sky").getBoundingClientRect();
  return [...tile.querySelectorAll(".note")].map(note => {
    const box = note.getBoundingClientRect();
    return 8.5 - (box.y + box.height / 2 - sky.y) / sky.height * 12;
  });
}

report(async () => {
  const tile = await until(() => document.querySelector(".laid.color-0"));
  const frames = [pitches(tile)];
  await new Promise(redrawn => {
    new MutationObserver(redrawn).observe(tile, { attributes: true });
    labeled("Upside down").click();
  });

  const transitions = tile.getAnimations({ subtree: true });
  for (const transition of transitions) transition.pause();
  for (let ms = 0; ms <= 400; ms += 20) {
    for (const transition of transitions) transition.currentTime = ms;
    frames.push(pitches(tile));
  }

  return frames;
});

// This solves 100 puzzles of each trail by hints. It reports how many milliseconds the slowest took
// to open, and then the list.
report(async () => {
  const find = selector => document.querySelector(selector);

  async function time(button, isDone) {
    const began = performance.now();
    button.click();
    await new Promise(requestAnimationFrame);
    await until(isDone);
    return performance.now() - began;
  }

  const openList = () => time(find(".masthead button"), () => find(".trail"));
  (await until(() => find("[aria-label=Mute]"))).click();

  let slowestPuzzle = 0;
  for (const trail of ["Easy", "Medium", "Hard"]) {
    await openList();
    let opener = find(`.trail [aria-label^="${trail},"]`);
    for (let number = 1; number <= 100; number++) {
      const took = await time(opener, () => find("main h2").textContent === `${trail} ${number}`);
      slowestPuzzle = Math.max(slowestPuzzle, took);
      while (!(opener = labeled("Next puzzle"))) {
        labeled("Hint").click();
        await sleep(0);
      }
    }
  }

  const list = await openList();
  return { slowestPuzzle, list, tallies: [...document.querySelectorAll(".trail small")].map(it => it.textContent) };
});

// These are given to each of the other scripts here.
const sleep = ms => new Promise(resolve => setTimeout(resolve, ms));

async function until(find) {
  while (!find()) await sleep(20);
  return find();
}

const labeled = text => [...document.querySelectorAll("button")].find(button => button.textContent === text);

// Each is given as the drawing of its tiles.
const collectedTunes = () => [...document.querySelectorAll(".tune .skyline")].map(drawing =>
  [...drawing.querySelectorAll("path")].map(path => path.getAttribute("transform") + path.getAttribute("d")));

// Runs a test's steps, and sends their result to the script that opened the page.
function report(steps) {
  steps()
    .then(value => ({ value }), error => ({ error: String(error) }))
    .then(outcome => fetch("/report", { method: "POST", body: JSON.stringify(outcome) }));
}

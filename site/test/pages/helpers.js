// These are given to each of the other scripts here.
const sleep = ms => new Promise(resolve => setTimeout(resolve, ms));

async function until(find) {
  while (!find()) await sleep(20);
  return find();
}

// Runs a test's steps, and sends their result to the script that opened the page.
function report(steps) {
  steps()
    .then(value => ({ value }), error => ({ error: String(error) }))
    .then(outcome => fetch("/report", { method: "POST", body: JSON.stringify(outcome) }));
}

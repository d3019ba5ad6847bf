// What the listener hears. listen.py runs each of these on a fresh page.

const tests = {};

function expectEqual(what, actual, expected) {
  const [got, wanted] = [JSON.stringify(actual), JSON.stringify(expected)];
  if (got !== wanted) throw new Error(`${what}: got ${got}, expected ${wanted}`);
}

function expectWithin(what, actual, low, high) {
  if (!(low <= actual && actual <= high)) {
    throw new Error(`${what}: got ${actual}, expected ${low} to ${high}`);
  }
}

tests["the cave is silent until it's asked for sound, and then its leak is heard"] = async () => {
  const sound = await record(5, async (wait) => {
    await wait(3);
    await click("Turn the sound on");
  });
  expectEqual("the peak before", peak(clip(sound, 0, 3)), 0);
  expectWithin("the peak after", peak(clip(sound, 3, 2)), 0.06, 0.2);
};

for (const rate of [44100, 48000]) {
  tests[`a drop rings a hollow at the note that it shows, at ${rate} Hz`] = async () => {
    const sound = await record(6, () => press("ArrowDown Enter"), rate);

    // By now the sound of setting it down has gone, and only drops are ringing it.
    const struck = clip(sound, 4, 2);
    expectEqual("shown and heard", [texts("#cave .note"), noteHeard(struck)], [["D5"], "D5"]);
    expectWithin("the peak", peak(struck), 0.1, 0.8);
  };
}

tests["each stone that joins a hollow is heard to deepen it, down to the lowest note"] = async () => {
  const strikes = [];
  const sound = await record(20, async (wait) => {
    await click("Pause");
    await click("6");
    await press("ArrowDown ArrowLeft");
    for (let stones = 1; stones <= 4; stones++) {
      await press("Enter ArrowRight");
      strikes.push({ at: secondsPlayed, shown: texts("#cave .note").join() });
      await wait(5);
    }
  });
  const expected = ["A4", "G3", "E2", "E2"];
  expectEqual("shown", strikes.map(({ shown }) => shown), expected);
  expectEqual("heard", strikes.map(({ at }) => noteHeard(clip(sound, at, 1))), expected);
};

// Stops the water, so that a test hears only what it sets down. A ledge's sound is a short click.
async function takeLedgeInStillCave(wait) {
  await click("Pause");
  await click("Turn the sound on");
  await press("ArrowDown 2");
  await wait(1);
}

tests["a strike itself is heard, at once and louder than its echo"] = async () => {
  let at;
  const sound = await record(3, async (wait) => {
    await takeLedgeInStillCave(wait);
    await press("Enter");
    at = secondsPlayed;
  });
  const [strike, echo] = [peak(clip(sound, at, 0.02)), peak(clip(sound, at + 0.1, 1))];
  expectWithin("the strike's peak", strike, 0.02, 0.2);
  expectWithin("the echo's share", echo / strike, 0.02, 0.5);
};

// Runs in the page after the ear, and lets a test choose when the sound starts. Until then the
// page's clock stands still, so a busy machine can't make a start seem slow.
window.starter = {
  isConnected: false,

  // Keeps back either the synthesizer's "script" or the sound "device".
  holdBack(part) {
    const { promise: released, resolve } = Promise.withResolvers();
    const { addModule } = AudioWorklet.prototype;
    const { resume } = AudioContext.prototype;
    const realNow = performance.now.bind(performance);
    let now = realNow();
    performance.now = () => now;

    AudioWorklet.prototype.addModule = async function (address, ...options) {
      if (address === "/support/recorder.js") {
        if (part === "device") ear.context.suspend();
      } else {
        await ear.isListening;
        if (part === "script") await released;
      }
      return addModule.call(this, address, ...options);
    };
    AudioContext.prototype.resume = function () {
      return part === "device" ? released.then(() => resume.call(this)) : resume.call(this);
    };
    AudioWorkletNode.prototype.connect = function (target) {
      if (target === ear.context.destination) starter.isConnected = true;
      return AudioNode.prototype.connect.call(this, target);
    };

    starter.pass = (milliseconds) => (now += milliseconds);
    starter.release = () => {
      resolve();
      return ear.context.resume();
    };
  },
};

// Runs on the audio thread, and sends the ear each block that's on its way to the speakers.
registerProcessor("recorder", class extends AudioWorkletProcessor {
  process([[left = new Float32Array(128), right = left]]) {
    this.port.postMessage([left, right]);
    return true;
  }
});

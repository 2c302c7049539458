// Runs in the page before its own code, and records whatever it connects to the speakers.
window.ear = { context: null, isListening: null, left: [], right: [] };

window.AudioContext = class extends AudioContext {
  #inlet = new GainNode(this);

  constructor(...options) {
    super(...options);
    ear.context = this;
    this.#inlet.connect(super.destination);
    ear.isListening = this.audioWorklet.addModule("/support/recorder.js").then(() => {
      const recorder = new AudioWorkletNode(this, "recorder");
      recorder.port.onmessage = ({ data: [left, right] }) => {
        ear.left.push(...left);
        ear.right.push(...right);
      };
      this.#inlet.connect(recorder).connect(super.destination);
    });
  }

  get destination() {
    return this.#inlet;
  }
};

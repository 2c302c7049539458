// Runs in the page, and reads its pictures. A picture is an ImageData.
window.sight = {
  ofCanvas(selector) {
    const canvas = document.querySelector(selector);
    return canvas.getContext("2d").getImageData(0, 0, canvas.width, canvas.height);
  },

  async ofScreenshot(base64) {
    const bytes = Uint8Array.from(atob(base64), (letter) => letter.charCodeAt(0));
    const bitmap = await createImageBitmap(new Blob([bytes]));
    const pen = new OffscreenCanvas(bitmap.width, bitmap.height).getContext("2d");
    pen.drawImage(bitmap, 0, 0);
    return pen.getImageData(0, 0, bitmap.width, bitmap.height);
  },

  // How green each pixel is, row by row.
  greens({ data, width, height }) {
    return Array.from({ length: height }, (_, y) => {
      return Array.from({ length: width }, (_, x) => data[4 * (y * width + x) + 1]);
    });
  },
};

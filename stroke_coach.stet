// Coaches a child through the strokes of a Chinese character.

# Notes

## Open questions
SPEC.md doesn't settle these. Each has the answer that the program gives today.

- **How is a preview tied to its original?** By its place and name: `harbour/IMG_1.jpg` and the crop `harbour/IMG_1@square.jpg` both show `harbour/IMG_1.CR2`. A looser rule, such as any suffix, would take `IMG_1-2.jpg` for a crop of a different picture.
- **Are files that differ only in their extension one original?** Yes. A raw file, its camera JPEG and its sidecar stay or move together.
- **What is a shoot?** Each folder that directly holds previews.
- **When is a missing tail abrupt?** When the last three or more delivered previews of a shoot, or of the whole batch, are missing, in order of name. One or two count as rejections.
- **What if only some crops of an original reached the editor?** It stays, since she might have kept the crop that she never saw.

## Rules that must always hold
1. An original stays if any of its previews survives anywhere in the returned folder, under any name.
2. An original is never rejected if one of its previews didn't reach the editor.
3. Nothing in a wholly missing shoot moves until a person confirms that shoot.
4. Nothing in an abruptly missing tail moves until a person confirms that tail.
5. No original is ever lost or overwritten. Whatever fails, it's whole in its old place or in the holding tree.
6. Every other original whose previews the editor deleted moves to the same place under a dated folder of the holding tree, and nothing else moves.

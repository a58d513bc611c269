# cull

Carries an editor's deletions in a folder of previews over to the originals. See SPEC.md.

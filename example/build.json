{"stages": [
  {"name": "scan", "run": "seq -f 'art/%03g.png' 120; sleep 1; seq -f 'sfx/%03g.wav' 40"},
  {"name": "textures", "from": ["scan"],
   "run": "while read f; do case $f in *.png) sleep 0.1; echo $f.hi; echo $f.lo;; esac; done"},
  {"name": "audio", "from": ["scan"],
   "run": "while read f; do case $f in *.wav) sleep 0.2; echo $f.ogg;; esac; done"},
  {"name": "pack", "from": ["textures", "audio"],
   "run": "sort | (list=$(cat); sleep 3; echo \"$list\")",
   "output": "out/manifest"},
  {"name": "upload", "from": ["pack"], "run": "while read f; do sleep 0.01; done"},
  {"name": "thumbnails", "from": ["textures"], "run": "grep lo$", "optional": true}
]}

reshuffle survey
1­ºþ´¼@–×Gsk2ÎûiPÛò™@§–“®Ðõ~{/>fJ/docs/a.md„yvkí‚wÞÒ\m`œø‚ƒ¦`˜àÁYÅX ÏÏî*@ ½KR¬c1d<^¨±öWù-Zm°€Hôõ–Ò\m`œøJ/docs/b.md„yvkí‚wÞÒ\m`œø‚ƒ¦&`˜àÁYÅX ìQ€8_GPÉ‚­æ)e€âæ/Öý/b"œUèì¶GÞÒ\m`œøH/home.md„yvkí‚wÞÒ\m`œø‚ƒ¦'`˜àÁYÅX `Ý<jÙ©ê„•Ô3ð‰,¾Qt¤ŸA¨7I/Œù’8R¤Ò\m`œø
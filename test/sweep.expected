tide 1: Statistics { steps: 4117203, firings: 17169604, peak_firings: 39, peak_store: 39, peak_in_flight: 1, busy_steps: 17169604, peak_busy: 39, peak_queue: 0, processors: none } checksum 3686801768419332660
tide 8: Statistics { steps: 514687, firings: 17169604, peak_firings: 46, peak_store: 193, peak_in_flight: 8, busy_steps: 17169604, peak_busy: 46, peak_queue: 0, processors: none } checksum 3686801768419332660
tide 64: Statistics { steps: 438044, firings: 17169604, peak_firings: 50, peak_store: 359, peak_in_flight: 64, busy_steps: 17169604, peak_busy: 50, peak_queue: 0, processors: none } checksum 3686801768419332660
tide none: Statistics { steps: 438044, firings: 17169604, peak_firings: 50, peak_store: 52754, peak_in_flight: 17530, busy_steps: 17169604, peak_busy: 50, peak_queue: 0, processors: none } checksum 3686801768419332660
watched 1: Statistics { steps: 4117203, firings: 17169604, peak_firings: 39, peak_store: 39, peak_in_flight: 1, busy_steps: 17169604, peak_busy: 39, peak_queue: 0, processors: none } firings 17169604 store use 69729600
watched 8: Statistics { steps: 514687, firings: 17169604, peak_firings: 46, peak_store: 193, peak_in_flight: 8, busy_steps: 17169604, peak_busy: 46, peak_queue: 0, processors: none } firings 17169604 store use 66127202
watched 64: Statistics { steps: 438044, firings: 17169604, peak_firings: 50, peak_store: 359, peak_in_flight: 64, busy_steps: 17169604, peak_busy: 50, peak_queue: 0, processors: none } firings 17169604 store use 137682952
watched none: Statistics { steps: 438044, firings: 17169604, peak_firings: 50, peak_store: 52754, peak_in_flight: 17530, busy_steps: 17169604, peak_busy: 50, peak_queue: 0, processors: none } firings 17169604 store use 11576646682
irregular 1: Statistics { steps: 175002, firings: 10025002, peak_firings: 119, peak_store: 317, peak_in_flight: 1, busy_steps: 10025002, peak_busy: 119, peak_queue: 0, processors: none } checksum 9055166549014347776
irregular 8: Statistics { steps: 21903, firings: 10025002, peak_firings: 512, peak_store: 1532, peak_in_flight: 8, busy_steps: 10025002, peak_busy: 512, peak_queue: 0, processors: none } checksum 9055166549014347776
irregular 64: Statistics { steps: 20031, firings: 10025002, peak_firings: 514, peak_store: 1533, peak_in_flight: 9, busy_steps: 10025002, peak_busy: 514, peak_queue: 0, processors: none } checksum 9055166549014347776
irregular none: Statistics { steps: 20031, firings: 10025002, peak_firings: 514, peak_store: 1533, peak_in_flight: 9, busy_steps: 10025002, peak_busy: 514, peak_queue: 0, processors: none } checksum 9055166549014347776
ring 1: Statistics { steps: 12503, firings: 10012002, peak_firings: 1001, peak_store: 1001, peak_in_flight: 1, busy_steps: 10012002, peak_busy: 1001, peak_queue: 0, processors: none } checksum 16268250407021462086
ring 8: Statistics { steps: 10003, firings: 10012002, peak_firings: 1001, peak_store: 1001, peak_in_flight: 2, busy_steps: 10012002, peak_busy: 1001, peak_queue: 0, processors: none } checksum 16268250407021462086
ring 64: Statistics { steps: 10003, firings: 10012002, peak_firings: 1001, peak_store: 1001, peak_in_flight: 2, busy_steps: 10012002, peak_busy: 1001, peak_queue: 0, processors: none } checksum 16268250407021462086
ring none: Statistics { steps: 10003, firings: 10012002, peak_firings: 1001, peak_store: 1001, peak_in_flight: 2, busy_steps: 10012002, peak_busy: 1001, peak_queue: 0, processors: none } checksum 16268250407021462086
carried 1: Statistics { steps: 160002, firings: 10265018, peak_firings: 121, peak_store: 312, peak_in_flight: 1, busy_steps: 10265018, peak_busy: 121, peak_queue: 0, processors: none } checksum 17284184858985243736
carried 8: Statistics { steps: 145004, firings: 10265018, peak_firings: 122, peak_store: 493, peak_in_flight: 8, busy_steps: 10265018, peak_busy: 122, peak_queue: 0, processors: none } checksum 17284184858985243736
carried 64: Statistics { steps: 145004, firings: 10265018, peak_firings: 122, peak_store: 1781, peak_in_flight: 64, busy_steps: 10265018, peak_busy: 122, peak_queue: 0, processors: none } checksum 17284184858985243736
carried none: Statistics { steps: 145004, firings: 10265018, peak_firings: 122, peak_store: 99459, peak_in_flight: 4312, busy_steps: 10265018, peak_busy: 122, peak_queue: 0, processors: none } checksum 17284184858985243736
branches 1: Statistics { steps: 665003, firings: 3939850, peak_firings: 48, peak_store: 25, peak_in_flight: 1, busy_steps: 3939850, peak_busy: 48, peak_queue: 0, processors: none } checksum 17255507193488990728
branches 8: Statistics { steps: 84528, firings: 3939850, peak_firings: 55, peak_store: 103, peak_in_flight: 8, busy_steps: 3939850, peak_busy: 55, peak_queue: 0, processors: none } checksum 17255507193488990728
branches 64: Statistics { steps: 80028, firings: 3939850, peak_firings: 56, peak_store: 103, peak_in_flight: 9, busy_steps: 3939850, peak_busy: 56, peak_queue: 0, processors: none } checksum 17255507193488990728
branches none: Statistics { steps: 80028, firings: 3939850, peak_firings: 56, peak_store: 103, peak_in_flight: 9, busy_steps: 3939850, peak_busy: 56, peak_queue: 0, processors: none } checksum 17255507193488990728
chain 1: Statistics { steps: 6004502, firings: 6007502, peak_firings: 2, peak_store: 1, peak_in_flight: 1, busy_steps: 6007502, peak_busy: 2, peak_queue: 0, processors: none } checksum 17906063628797214720
chain 8: Statistics { steps: 752576, firings: 6007502, peak_firings: 9, peak_store: 1, peak_in_flight: 8, busy_steps: 6007502, peak_busy: 9, peak_queue: 0, processors: none } checksum 17906063628797214720
chain 64: Statistics { steps: 96180, firings: 6007502, peak_firings: 65, peak_store: 1, peak_in_flight: 64, busy_steps: 6007502, peak_busy: 65, peak_queue: 0, processors: none } checksum 17906063628797214720
chain none: Statistics { steps: 9999, firings: 6007502, peak_firings: 1002, peak_store: 1, peak_in_flight: 1001, busy_steps: 6007502, peak_busy: 1002, peak_queue: 0, processors: none } checksum 17906063628797214720
tiny 1: Statistics { steps: 39, firings: 67, peak_firings: 4, peak_store: 4, peak_in_flight: 1, busy_steps: 67, peak_busy: 4, peak_queue: 0, processors: none } checksum 10070747944406722368
tiny 8: Statistics { steps: 24, firings: 67, peak_firings: 6, peak_store: 6, peak_in_flight: 3, busy_steps: 67, peak_busy: 6, peak_queue: 0, processors: none } checksum 10070747944406722368
tiny 64: Statistics { steps: 24, firings: 67, peak_firings: 6, peak_store: 6, peak_in_flight: 3, busy_steps: 67, peak_busy: 6, peak_queue: 0, processors: none } checksum 10070747944406722368
tiny none: Statistics { steps: 24, firings: 67, peak_firings: 6, peak_store: 6, peak_in_flight: 3, busy_steps: 67, peak_busy: 6, peak_queue: 0, processors: none } checksum 10070747944406722368

{"shop":{"models":[{"name":"phone-a","areas":[{"name":"top","next_to":["middle"]},{"name":"middle","next_to":[]},{"name":"bottom","next_to":["middle"]}],"parts":[{"name":"screws","assemblies":[],"is_consumable":true,"areas":["bottom"],"after":[],"destroys":[]},{"name":"seal","assemblies":[],"is_consumable":true,"areas":[],"after":[],"destroys":[]},{"name":"display","assemblies":[],"fits":"display-6.1","is_consumable":false,"areas":["top","middle"],"after":[0],"destroys":[1]},{"name":"earpiece","assemblies":[2],"is_consumable":false,"areas":["top"],"after":[2],"destroys":[]},{"name":"battery","assemblies":[],"fits":"battery-3110","is_consumable":false,"areas":["middle"],"after":[2],"destroys":[]},{"name":"camera","assemblies":[],"is_consumable":false,"areas":["top"],"after":[2],"destroys":[]},{"name":"board","assemblies":[],"is_consumable":false,"areas":["middle"],"after":[4,5],"destroys":[]},{"name":"antenna","assemblies":[],"is_consumable":false,"areas":["bottom"],"after":[4],"destroys":[]},{"name":"port","assemblies":[],"is_consumable":false,"areas":["bottom"],"after":[2],"destroys":[7]},{"name":"back-glass","assemblies":[],"is_consumable":false,"areas":["top","middle","bottom"],"after":[],"destroys":[9]},{"name":"coil","assemblies":[],"is_consumable":false,"areas":["middle"],"after":[9],"destroys":[]}]},{"name":"phone-b","areas":[],"parts":[{"name":"display","assemblies":[],"is_consumable":false,"areas":[],"after":[],"destroys":[]},{"name":"battery","assemblies":[],"fits":"battery-3110","is_consumable":false,"areas":[],"after":[0],"destroys":[2]},{"name":"coil","assemblies":[],"is_consumable":false,"areas":[],"after":[1],"destroys":[]}]}],"donors":[{"name":"d1","device":{"model":{"name":"phone-a","areas":[{"name":"top","next_to":["middle"]},{"name":"middle","next_to":[]},{"name":"bottom","next_to":["middle"]}],"parts":[{"name":"screws","assemblies":[],"is_consumable":true,"areas":["bottom"],"after":[],"destroys":[]},{"name":"seal","assemblies":[],"is_consumable":true,"areas":[],"after":[],"destroys":[]},{"name":"display","assemblies":[],"fits":"display-6.1","is_consumable":false,"areas":["top","middle"],"after":[0],"destroys":[1]},{"name":"earpiece","assemblies":[2],"is_consumable":false,"areas":["top"],"after":[2],"destroys":[]},{"name":"battery","assemblies":[],"fits":"battery-3110","is_consumable":false,"areas":["middle"],"after":[2],"destroys":[]},{"name":"camera","assemblies":[],"is_consumable":false,"areas":["top"],"after":[2],"destroys":[]},{"name":"board","assemblies":[],"is_consumable":false,"areas":["middle"],"after":[4,5],"destroys":[]},{"name":"antenna","assemblies":[],"is_consumable":false,"areas":["bottom"],"after":[4],"destroys":[]},{"name":"port","assemblies":[],"is_consumable":false,"areas":["bottom"],"after":[2],"destroys":[7]},{"name":"back-glass","assemblies":[],"is_consumable":false,"areas":["top","middle","bottom"],"after":[],"destroys":[9]},{"name":"coil","assemblies":[],"is_consumable":false,"areas":["middle"],"after":[9],"destroys":[]}]},"states":[{"place":"fitted","verdict":"untested","is_destroyed":false},{"place":"fitted","verdict":"untested","is_destroyed":false},{"place":"fitted","verdict":"untested","is_destroyed":false},{"place":"fitted","verdict":"untested","is_destroyed":false},{"place":"fitted","verdict":"untested","is_destroyed":false},{"place":"fitted","verdict":"untested","is_destroyed":false},{"place":"fitted","verdict":"untested","is_destroyed":false},{"place":"fitted","verdict":"untested","is_destroyed":false},{"place":"fitted","verdict":"untested","is_destroyed":false},{"place":"fitted","verdict":"untested","is_destroyed":false},{"place":"fitted","verdict":"untested","is_destroyed":false}],"damage":[{"cause":"water","area":"bottom"}]},"promises":[],"history":[]},{"name":"d2","device":{"model":{"name":"phone-a","areas":[{"name":"top","next_to":["middle"]},{"name":"middle","next_to":[]},{"name":"bottom","next_to":["middle"]}],"parts":[{"name":"screws","assemblies":[],"is_consumable":true,"areas":["bottom"],"after":[],"destroys":[]},{"name":"seal","assemblies":[],"is_consumable":true,"areas":[],"after":[],"destroys":[]},{"name":"display","assemblies":[],"fits":"display-6.1","is_consumable":false,"areas":["top","middle"],"after":[0],"destroys":[1]},{"name":"earpiece","assemblies":[2],"is_consumable":false,"areas":["top"],"after":[2],"destroys":[]},{"name":"battery","assemblies":[],"fits":"battery-3110","is_consumable":false,"areas":["middle"],"after":[2],"destroys":[]},{"name":"camera","assemblies":[],"is_consumable":false,"areas":["top"],"after":[2],"destroys":[]},{"name":"board","assemblies":[],"is_consumable":false,"areas":["middle"],"after":[4,5],"destroys":[]},{"name":"antenna","assemblies":[],"is_consumable":false,"areas":["bottom"],"after":[4],"destroys":[]},{"name":"port","assemblies":[],"is_consumable":false,"areas":["bottom"],"after":[2],"destroys":[7]},{"name":"back-glass","assemblies":[],"is_consumable":false,"areas":["top","middle","bottom"],"after":[],"destroys":[9]},{"name":"coil","assemblies":[],"is_consumable":false,"areas":["middle"],"after":[9],"destroys":[]}]},"states":[{"place":"loose","verdict":"untested","is_destroyed":false},{"place":"fitted","verdict":"untested","is_destroyed":true},{"place":"loose","verdict":"untested","is_destroyed":false},{"place":"fitted","verdict":"untested","is_destroyed":false},{"place":"loose","verdict":"untested","is_destroyed":false},{"place":"fitted","verdict":"untested","is_destroyed":false},{"place":"fitted","verdict":"untested","is_destroyed":false},{"place":"loose","verdict":"passed","is_destroyed":false},{"place":"fitted","verdict":"untested","is_destroyed":false},{"place":"fitted","verdict":"untested","is_destroyed":false},{"place":"fitted","verdict":"untested","is_destroyed":false}],"damage":[]},"promises":[[{"job":"1041","part":"antenna"},{"part":7,"takes":[7],"steps":[0,2,4,7],"reprints":[[]]}],[{"job":"1042","part":"port"},{"part":8,"takes":[8],"steps":[0,2,4,7,8],"reprints":[[8]]}],[{"job":"1043","part":"battery"},{"part":4,"takes":[4],"steps":[0,2,4],"reprints":[[]]}]],"history":[]},{"name":"b1","device":{"model":{"name":"phone-b","areas":[],"parts":[{"name":"display","assemblies":[],"is_consumable":false,"areas":[],"after":[],"destroys":[]},{"name":"battery","assemblies":[],"fits":"battery-3110","is_consumable":false,"areas":[],"after":[0],"destroys":[2]},{"name":"coil","assemblies":[],"is_consumable":false,"areas":[],"after":[1],"destroys":[]}]},"states":[{"place":"fitted","verdict":"untested","is_destroyed":false},{"place":"fitted","verdict":"untested","is_destroyed":false},{"place":"fitted","verdict":"untested","is_destroyed":false}],"damage":[]},"promises":[],"history":[]}],"jobs":[{"name":"1041","model":"phone-a","parts":["antenna"]},{"name":"1042","model":"phone-a","parts":["port"]},{"name":"1043","model":"phone-b","parts":["battery"]}],"scrapped_history":[]},"past":[]}
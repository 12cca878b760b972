{"shop":{"models":[{"name":"m","areas":[],"parts":[{"name":"a","assemblies":[],"is_consumable":false,"areas":[],"after":[],"destroys":[]},{"name":"b","assemblies":[],"is_consumable":false,"areas":[],"after":[],"destroys":[]}]}],"donors":[{"name":"d1","device":{"model":{"name":"m","areas":[],"parts":[{"name":"a","assemblies":[],"is_consumable":false,"areas":[],"after":[],"destroys":[]},{"name":"b","assemblies":[],"is_consumable":false,"areas":[],"after":[],"destroys":[]}]},"states":[{"place":"fitted","verdict":"untested","is_destroyed":false},{"place":"fitted","verdict":"untested","is_destroyed":false}],"damage":[]},"promises":[[{"job":"7","part":"a"},{"part":0,"takes":[0],"steps":[0]}]]},{"name":"d2","device":{"model":{"name":"m","areas":[],"parts":[{"name":"a","assemblies":[],"is_consumable":false,"areas":[],"after":[],"destroys":[]},{"name":"b","assemblies":[],"is_consumable":false,"areas":[],"after":[],"destroys":[]}]},"states":[{"place":"fitted","verdict":"untested","is_destroyed":false},{"place":"fitted","verdict":"untested","is_destroyed":false}],"damage":[]},"promises":[]}],"jobs":[{"name":"7","model":"m","parts":["a"]}]},"past":[{"command":"describe m.model","shop":{"models":[],"donors":[],"jobs":[]}},{"command":"add d1 m","shop":{"models":[{"name":"m","areas":[],"parts":[{"name":"a","assemblies":[],"is_consumable":false,"areas":[],"after":[],"destroys":[]},{"name":"b","assemblies":[],"is_consumable":false,"areas":[],"after":[],"destroys":[]}]}],"donors":[],"jobs":[]}},{"command":"add d2 m","shop":{"models":[{"name":"m","areas":[],"parts":[{"name":"a","assemblies":[],"is_consumable":false,"areas":[],"after":[],"destroys":[]},{"name":"b","assemblies":[],"is_consumable":false,"areas":[],"after":[],"destroys":[]}]}],"donors":[{"name":"d1","device":{"model":{"name":"m","areas":[],"parts":[{"name":"a","assemblies":[],"is_consumable":false,"areas":[],"after":[],"destroys":[]},{"name":"b","assemblies":[],"is_consumable":false,"areas":[],"after":[],"destroys":[]}]},"states":[{"place":"fitted","verdict":"untested","is_destroyed":false},{"place":"fitted","verdict":"untested","is_destroyed":false}],"damage":[]},"promises":[]}],"jobs":[]}},{"command":"need 7 m a","shop":{"models":[{"name":"m","areas":[],"parts":[{"name":"a","assemblies":[],"is_consumable":false,"areas":[],"after":[],"destroys":[]},{"name":"b","assemblies":[],"is_consumable":false,"areas":[],"after":[],"destroys":[]}]}],"donors":[{"name":"d1","device":{"model":{"name":"m","areas":[],"parts":[{"name":"a","assemblies":[],"is_consumable":false,"areas":[],"after":[],"destroys":[]},{"name":"b","assemblies":[],"is_consumable":false,"areas":[],"after":[],"destroys":[]}]},"states":[{"place":"fitted","verdict":"untested","is_destroyed":false},{"place":"fitted","verdict":"untested","is_destroyed":false}],"damage":[]},"promises":[]},{"name":"d2","device":{"model":{"name":"m","areas":[],"parts":[{"name":"a","assemblies":[],"is_consumable":false,"areas":[],"after":[],"destroys":[]},{"name":"b","assemblies":[],"is_consumable":false,"areas":[],"after":[],"destroys":[]}]},"states":[{"place":"fitted","verdict":"untested","is_destroyed":false},{"place":"fitted","verdict":"untested","is_destroyed":false}],"damage":[]},"promises":[]}],"jobs":[]}},{"command":"plan","shop":{"models":[{"name":"m","areas":[],"parts":[{"name":"a","assemblies":[],"is_consumable":false,"areas":[],"after":[],"destroys":[]},{"name":"b","assemblies":[],"is_consumable":false,"areas":[],"after":[],"destroys":[]}]}],"donors":[{"name":"d1","device":{"model":{"name":"m","areas":[],"parts":[{"name":"a","assemblies":[],"is_consumable":false,"areas":[],"after":[],"destroys":[]},{"name":"b","assemblies":[],"is_consumable":false,"areas":[],"after":[],"destroys":[]}]},"states":[{"place":"fitted","verdict":"untested","is_destroyed":false},{"place":"fitted","verdict":"untested","is_destroyed":false}],"damage":[]},"promises":[]},{"name":"d2","device":{"model":{"name":"m","areas":[],"parts":[{"name":"a","assemblies":[],"is_consumable":false,"areas":[],"after":[],"destroys":[]},{"name":"b","assemblies":[],"is_consumable":false,"areas":[],"after":[],"destroys":[]}]},"states":[{"place":"fitted","verdict":"untested","is_destroyed":false},{"place":"fitted","verdict":"untested","is_destroyed":false}],"damage":[]},"promises":[]}],"jobs":[{"name":"7","model":"m","parts":["a"]}]}}]}
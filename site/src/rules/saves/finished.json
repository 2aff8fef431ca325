{"game":{"deal":1,"mayor":"plumb","campaign":{"deck":{"stunts":["pie","pie","pie","baby","baby","pie","handshake","handshake","baby","pie","pie","pie","handshake","handshake","handshake","baby","handshake","pie","handshake","handshake","handshake","pie","handshake","handshake","pie","handshake","handshake","baby","baby","handshake","pie","handshake","pie","handshake"]},"soft_spots":{"stunts":["baby","handshake","pie","handshake","pie","baby","pie"]},"moves":{"you":[{"card":{"number":0,"stunt":"pie"},"district":"grumble"},{"card":{"number":2,"stunt":"pie"},"district":"gull"},{"card":{"number":4,"stunt":"baby"},"district":"crumpet"},{"card":{"number":6,"stunt":"handshake"},"district":"smug"},{"card":{"number":8,"stunt":"baby"},"district":"smug"},{"card":{"number":10,"stunt":"pie"},"district":"smug"},{"card":{"number":12,"stunt":"handshake"},"district":"soggy"},{"card":{"number":14,"stunt":"handshake"},"district":"nubbin"},{"card":{"number":16,"stunt":"handshake"},"district":"grumble"},{"card":{"number":18,"stunt":"handshake"},"district":"gull"},{"card":{"number":20,"stunt":"handshake"},"district":"wallow"},{"card":{"number":22,"stunt":"handshake"},"district":"crumpet"},{"card":{"number":24,"stunt":"pie"},"district":"gull"},{"card":{"number":28,"stunt":"baby"},"district":"grumble"},{"card":{"number":30,"stunt":"pie"},"district":"grumble"}],"rival":[{"card":{"number":3,"stunt":"baby"},"district":"wallow"},{"card":{"number":1,"stunt":"pie"},"district":"crumpet"},{"card":{"number":5,"stunt":"pie"},"district":"grumble"},{"card":{"number":15,"stunt":"baby"},"district":"crumpet"},{"card":{"number":9,"stunt":"pie"},"district":"crumpet"},{"card":{"number":11,"stunt":"pie"},"district":"grumble"},{"card":{"number":17,"stunt":"pie"},"district":"wallow"},{"card":{"number":21,"stunt":"pie"},"district":"crumpet"},{"card":{"number":7,"stunt":"handshake"},"district":"grumble"},{"card":{"number":27,"stunt":"baby"},"district":"gull"},{"card":{"number":13,"stunt":"handshake"},"district":"grumble"},{"card":{"number":19,"stunt":"handshake"},"district":"wallow"},{"card":{"number":23,"stunt":"handshake"},"district":"gull"},{"card":{"number":25,"stunt":"handshake"},"district":"crumpet"},{"card":{"number":29,"stunt":"handshake"},"district":"grumble"}]},"polls":[{"figures":{"you":[0,0,11,5,0,11,9],"rival":[3,0,0,1,12,10,8]}},{"figures":{"you":[5,0,5,19,0,11,9],"rival":[0,0,3,0,12,21,18]}},{"figures":{"you":[0,12,10,20,1,12,12],"rival":[0,3,4,1,10,27,27]}},{"figures":{"you":[8,4,13,23,4,20,16],"rival":[0,0,16,2,22,27,29]}},{"figures":{"you":[5,9,19,23,3,15,32],"rival":[2,0,10,3,20,32,29]}}]},"plan":[],"boxes_opened":7,"is_finished":true},"outcomes":[{"deal":1,"mayor":"plumb","winner":"you"}]}

{"game":{"deal":77,"mayor":"vane","campaign":{"deck":{"stunts":["pie","pie","baby","handshake","baby","pie","handshake","pie","handshake","pie","pie","baby","pie","pie","baby","handshake","handshake","pie","pie","handshake","handshake","handshake","handshake","handshake","handshake","baby","pie","baby","pie","handshake","handshake","handshake","handshake","handshake"]},"soft_spots":{"stunts":["pie","pie","pie","handshake","baby","baby","handshake"]},"moves":{"you":[{"card":{"number":0,"stunt":"pie"},"district":"grumble"},{"card":{"number":2,"stunt":"baby"},"district":"gull"},{"card":{"number":4,"stunt":"baby"},"district":"crumpet"},{"card":{"number":6,"stunt":"handshake"},"district":"smug"},{"card":{"number":8,"stunt":"handshake"},"district":"smug"},{"card":{"number":10,"stunt":"pie"},"district":"smug"}],"rival":[{"card":{"number":1,"stunt":"pie"},"district":"grumble"},{"card":{"number":5,"stunt":"pie"},"district":"crumpet"},{"card":{"number":3,"stunt":"handshake"},"district":"grumble"},{"card":{"number":15,"stunt":"handshake"},"district":"smug"},{"card":{"number":7,"stunt":"pie"},"district":"soggy"},{"card":{"number":9,"stunt":"pie"},"district":"grumble"}]},"polls":[{"figures":{"you":[0,3,14,0,3,12,8],"rival":[0,0,3,2,0,5,15]}},{"figures":{"you":[5,0,16,17,5,19,11],"rival":[0,11,0,5,0,6,25]}}]},"plan":[{"card":{"number":14,"stunt":"baby"},"district":"nubbin"}],"boxes_opened":0,"is_finished":false},"outcomes":[{"deal":1,"mayor":"plumb","winner":"you"}]}

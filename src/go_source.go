// The Go side of go_source.stet. It parses and type-checks a package, and passes on what it finds
// in a simpler form. It knows nothing of helpers, versions or layouts.
package main

import (
	"bytes"
	"errors"
	"go/ast"
	"go/build"
	"go/parser"
	"go/token"
	"go/types"
	"io"
	"strings"
)

func Load(sources []SourceFile) (Package, error) {
	fset := token.NewFileSet()
	files, err := parseFiles(fset, sources)
	if err != nil {
		return Package{}, errors.New(strings.ToValidUTF8(err.Error(), "?"))
	}
	info, err := checkTypes(fset, files)
	if err != nil {
		return Package{}, errors.New(strings.ToValidUTF8(err.Error(), "?"))
	}

	l := &lowering{fset: fset, info: info, ids: map[types.Object]int{}}
	for _, file := range files {
		for _, decl := range file.Decls {
			l.declaration(decl)
		}
	}
	return l.out, nil
}

// parseFiles leaves out the files that `go build` would leave out on this machine.
func parseFiles(fset *token.FileSet, sources []SourceFile) ([]*ast.File, error) {
	var files []*ast.File
	for _, source := range sources {
		context := build.Default
		context.OpenFile = func(string) (io.ReadCloser, error) {
			return io.NopCloser(bytes.NewReader(source.Contents)), nil
		}
		// If the file's header is malformed, the parser has the better message.
		if isBuilt, err := context.MatchFile("", source.Name); err == nil && !isBuilt {
			continue
		}
		contents := append([]byte{}, source.Contents...) // Given nil, the parser would open the file.
		file, err := parser.ParseFile(fset, source.Name, contents, parser.SkipObjectResolution)
		if err != nil {
			return nil, err
		}
		files = append(files, file)
	}
	if len(files) == 0 {
		return nil, errors.New("there are no Go files to read")
	}
	return files, nil
}

// checkTypes reads no imports. What comes from one has an invalid type, which go/types lets pass.
func checkTypes(fset *token.FileSet, files []*ast.File) (*types.Info, error) {
	info := &types.Info{
		Types:      map[ast.Expr]types.TypeAndValue{},
		Defs:       map[*ast.Ident]types.Object{},
		Uses:       map[*ast.Ident]types.Object{},
		Selections: map[*ast.SelectorExpr]*types.Selection{},
	}
	var first error
	config := types.Config{
		FakeImportC: true,
		Error: func(err error) {
			problem := err.(types.Error)
			if first == nil && !problem.Soft && !strings.HasPrefix(problem.Msg, "could not import") {
				first = err
			}
		},
	}
	config.Check(files[0].Name.Name, fset, files, info) // Its errors all go to config.Error.
	return info, first
}

type lowering struct {
	fset *token.FileSet
	info *types.Info
	ids  map[types.Object]int
	out  Package
}

func (l *lowering) site(node ast.Node) Site {
	position := l.fset.PositionFor(node.Pos(), false)
	return Site{File: position.Filename, Line: position.Line}
}

// Declarations

func (l *lowering) declaration(decl ast.Decl) {
	switch decl := decl.(type) {
	case *ast.FuncDecl:
		l.function(decl.Name, decl.Type)
	case *ast.GenDecl:
		// An interface's methods may be helpers too.
		for _, spec := range decl.Specs {
			if spec, ok := spec.(*ast.TypeSpec); ok {
				if methods, ok := spec.Type.(*ast.InterfaceType); ok {
					l.interfaceMethods(methods)
				}
			}
		}
	}
}

func (l *lowering) interfaceMethods(methods *ast.InterfaceType) {
	for _, method := range methods.Methods.List {
		if signature, ok := method.Type.(*ast.FuncType); ok && len(method.Names) == 1 {
			l.function(method.Names[0], signature)
		}
	}
}

func (l *lowering) function(name *ast.Ident, written *ast.FuncType) {
	object, ok := l.info.Defs[name].(*types.Func)
	if !ok {
		return
	}
	signature := object.Signature()
	function := Function{
		Name:        functionName(object),
		Site:        l.site(name),
		HasReceiver: signature.Recv() != nil,
		IsVariadic:  signature.Variadic(),
	}
	if function.HasReceiver {
		function.Parameters = append(function.Parameters, l.variable(signature.Recv()))
	}
	for _, field := range written.Params.List {
		for range max(1, len(field.Names)) {
			index := len(function.Parameters)
			if function.HasReceiver {
				index--
			}
			parameter := l.variable(signature.Params().At(index))
			if parameter.Type.Kind == (KindImported{}) {
				parameter.Type.Name = strings.TrimPrefix(types.ExprString(field.Type), "*")
			}
			function.Parameters = append(function.Parameters, parameter)
		}
	}
	for index := range signature.Results().Len() {
		function.Results = append(function.Results, l.variable(signature.Results().At(index)))
	}
	l.out.Functions = append(l.out.Functions, function)
}

func functionName(function *types.Func) string {
	if receiver := function.Signature().Recv(); receiver != nil {
		return typeName(receiver.Type()) + "." + function.Name()
	}
	return function.Name()
}

func (l *lowering) variable(object types.Object) Variable {
	if _, ok := l.ids[object]; !ok {
		l.ids[object] = len(l.ids)
	}
	return Variable{ID: l.ids[object], Name: object.Name(), Type: lowerType(object.Type())}
}

// Types

var sizes = types.SizesFor("gc", "amd64")

func lowerType(t types.Type) Type {
	if t == nil {
		return Type{Kind: KindImported{}}
	}
	if pointer, ok := t.Underlying().(*types.Pointer); ok {
		return Type{Kind: KindPointer{Target: kindOf(pointer.Elem())}, Name: typeName(t)}
	}
	return Type{Kind: kindOf(t), Name: typeName(t)}
}

func typeName(t types.Type) string {
	if pointer, ok := types.Unalias(t).(*types.Pointer); ok {
		t = pointer.Elem()
	}
	if named, ok := types.Unalias(t).(*types.Named); ok {
		return named.Obj().Name()
	}
	return ""
}

func kindOf(t types.Type) Kind {
	if _, ok := types.Unalias(t).(*types.TypeParam); ok {
		return KindOther{}
	}
	if types.Unalias(t) == types.Universe.Lookup("error").Type() {
		return KindError{}
	}
	switch t := t.Underlying().(type) {
	case *types.Basic:
		return basicKind(types.Default(t).(*types.Basic))
	case *types.Slice:
		if item, ok := t.Elem().Underlying().(*types.Basic); ok && item.Kind() == types.Byte {
			return KindByteSlice{}
		}
		return KindSlice{}
	case *types.Array:
		if t.Len() < 0 { // Its length is an imported constant.
			return KindImported{}
		}
		return KindArray{Length: int(t.Len())}
	case *types.Struct:
		return KindStruct{}
	case *types.Interface:
		return KindInterface{}
	}
	return KindOther{}
}

func basicKind(t *types.Basic) Kind {
	switch flags := t.Info(); {
	case t.Kind() == types.Invalid:
		return KindImported{}
	case flags&types.IsInteger != 0:
		return KindInteger{Bits: 8 * int(sizes.Sizeof(t)), IsSigned: flags&types.IsUnsigned == 0}
	case flags&types.IsFloat != 0:
		return KindFloat{}
	case flags&types.IsBoolean != 0:
		return KindBoolean{}
	case flags&types.IsString != 0:
		return KindString{}
	}
	return KindOther{}
}
